# Notes

## Open questions about the spec
- **What is "upstream size"?** It's taken to be the total length of the listed reaches above a
  point, drawn or not, since that needs no catchment areas. On a tie, the receiving river goes on.
- **What is the true bank when a tributary is larger than the river that it joins?** The tributary
  then runs straight, and the upper river turns off on the opposite bank. Facing downstream, the
  arm that's on the left on the ground is still on the left.
- **Should a reach that enters at the very top of another always show its bank?** It runs straight
  on, with no mark, if no other is drawn there. Of two forks that are both listed as left, the
  smaller is drawn on the right if its row is the later one. Such rows could be refused instead.
- **What lies upstream when two things have the same km?** The answer that warns the most people:
  going downstream, tributaries come first, then the dam, then gauges, then towns. Two dams at the
  same km of one reach are refused. Among others of one kind, the earlier row is downstream.
- **Should the largest of three arms at one km run straight?** They're taken as two confluences, in
  the order of their rows. So tributaries of 5 km and then 4 km, with 3 km of river above, make the
  4 km one the main stem. Sorting them by size would mend that, but override the office's order.
- **Is the top of a reach the same place as km 0 of the next one up?** No, it's below it, and so is
  a confluence below its tributary's km 0. A town at that km 0 isn't in the chain of a dam at that
  top, and a dam that's listed at both, under two ids, counts twice. They could be treated as a tie.
- **Does a dam's own reservoir count as upstream?** Its sheet gives both figures, and their sum.
- **Can dams share a reservoir, or a river split?** No. Each dam has its own storage, so a saddle
  dam is listed with 0, at another km. Its sheet may then total 0, though it holds back the whole
  reservoir, which a `reservoir` column could mend. Each reach flows into one other, and a file has
  one outlet.
- **Does the office write decimal commas?** It's taken not to, so 96,5 is refused. 1.240 is read as
  1.24 unless it's between semicolons. An option could say which mark the list uses.
- **Should ids be on the drawing?** Only names are. Two dams with one name look alike there, and a
  river in several reaches starts its kms again at each, with no mark.

## Rules that must always hold
1. A tributary enters from its true bank, as seen facing downstream.
2. Dams, gauges, towns and confluences keep their order along the river.
3. A stream is left out only if nothing listed lies on it or above it.
4. A dam's upstream total counts every reservoir above it exactly once, and no other.
5. A dam's sheet shows everything that its water passes on the way out, in order, and nothing else.
6. The larger arm of each confluence runs straight, and the other turns off at a right angle.
7. No label covers another label or a stream, and no two streams cross.

## Other rules
- Names and ids are compared without regard to case, and any run of spaces counts as one. Two rows
  of one kind with the same id are refused, so that a repeated row can't count a reservoir twice.
  Turkish is the exception for case: Ilısu and ILISU are two names.
- A dam needs a storage, even if it's 0, and a cell that doesn't apply to its row has to be blank.
- Numbers are exact, with up to 3 decimals for km and 6 for storage. More are refused, not rounded.
- Cells may be separated by commas, semicolons, tabs or bars. A number has a decimal point and no
  mark for thousands. Between semicolons, one such as 1.240 is refused, since it often means 1240.
- The basin is named after the reach at its outlet.
- A reach is drawn whole or not at all, so an empty upper river still shows where a larger tributary
  joins it. The main stem is always drawn, and each stream that's drawn goes on up to its source.
- Adjoining reaches with one name are labeled as one river, spelled as the highest one has it.
- A sheet's file name has the words of its dam's id in lower case, joined by dashes.
- Dams whose file names would be the same get `_2`, `_3` and so on, in the order of their rows.
- `save` replaces its own files and removes none. It warns of a `dam-*.svg` that's for no listed dam.
