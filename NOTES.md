# Notes

## Open questions about the spec
- **What is "upstream size"?** It's taken to be the total length of the listed reaches above a
  point, drawn or not, since that needs no catchment areas. On a tie, the receiving river goes on.
- **What is the true bank when a tributary is larger than the river that it joins?** The tributary
  then runs straight, and the upper river turns off on the opposite bank. Facing downstream, the
  arm that's on the left on the ground is still on the left.
- **What lies upstream when two things have the same km?** The answer that warns the most people:
  going downstream, tributaries come first, then the dam, then gauges, then towns. Two dams at the
  same km of one reach are refused. Among others of one kind, the earlier row is downstream.
- **Does a dam's own reservoir count as upstream?** Its sheet gives both figures, and their sum.
- **Can dams share a reservoir, or a river split?** No. Each dam has its own storage, so a saddle
  dam is listed with 0. Each reach flows into one other, and a file has one outlet.

## Rules that must always hold
1. A tributary enters from its true bank, as seen facing downstream.
2. Dams, gauges, towns and confluences keep their order along the river.
3. A stream is left out only if nothing listed lies on it or above it.
4. A dam's upstream total counts every reservoir above it exactly once, and no other.
5. A dam's sheet shows everything that its water passes on the way out, in order, and nothing else.
6. The larger arm of each confluence runs straight, and the other turns off at a right angle.
7. No label covers another label or a stream, and no two streams cross.
