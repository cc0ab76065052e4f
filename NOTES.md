# Notes

## Open questions about the spec
- **What is "upstream size"?** It's taken to be the total length of the listed reaches above a
  point, drawn or not, since that needs no catchment areas. On a tie, the receiving river goes on.
- **What is the true bank when a tributary is larger than the river that it joins?** The tributary
  then runs straight, and the upper river turns off on the opposite bank. Facing downstream, the
  arm that's on the left on the ground is still on the left.
- **What lies upstream when two things have the same km?** The answer that warns the most people:
  going downstream, tributaries come first, then the dam, then gauges, then towns. Two dams at the
  same km of one reach are refused. Among others of one kind, the earlier row is downstream.
- **Does a dam's own reservoir count as upstream?** Its sheet gives both figures, and their sum.
- **Can dams share a reservoir, or a river split?** No. Each dam has its own storage, so a saddle
  dam is listed with 0. Each reach flows into one other, and a file has one outlet.

## Rules that must always hold
1. A tributary enters from its true bank, as seen facing downstream.
2. Dams, gauges, towns and confluences keep their order along the river.
3. A stream is left out only if nothing listed lies on it or above it.
4. A dam's upstream total counts every reservoir above it exactly once, and no other.
5. A dam's sheet shows everything that its water passes on the way out, in order, and nothing else.
6. The larger arm of each confluence runs straight, and the other turns off at a right angle.
7. No label covers another label or a stream, and no two streams cross.

## Other rules
- Names and ids are compared without regard to case, and any run of spaces counts as one. Two rows
  of one kind with the same id are refused, so that a repeated row can't count a reservoir twice.
- A dam needs a storage, even if it's 0, and a cell that doesn't apply to its row has to be blank.
- Numbers are exact, with up to 3 decimals for km and 6 for storage. More are refused, not rounded.
- Cells may be separated by commas, semicolons, tabs or bars. A number has a decimal point and no
  mark for thousands. Between semicolons, one such as 1.240 is refused, since it often means 1240.
- The basin is named after the reach at its outlet.
- A reach is drawn whole or not at all, so an empty upper river still shows where a larger tributary
  joins it. The main stem is always drawn, and each stream that's drawn goes on up to its source.
- A reach that's alone in entering at the very top of another runs straight on, whatever its bank.
- Adjoining reaches with one name are labeled as one river, spelled as the highest one has it.
- A sheet's file name has the words of its dam's id in lower case, joined by dashes.
- Dams whose file names would be the same get `_2`, `_3` and so on, in the order of their rows.
- `save` replaces its own files and removes none. It warns of a `dam-*.svg` that's for no listed dam.
