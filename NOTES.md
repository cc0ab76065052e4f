# Notes

## Open questions about the spec
- **Should a sound cell of several lines be accepted in a list's first column?** Its last line goes
  on with the rest of its own row, so it looks like a row inside a quoted cell, just as the second
  of two ditto marks there does. The ticket's rule refuses both, and so does the program.

## Rules that must always hold
1. A tributary enters from its true bank, as seen facing downstream. Of two forks, the one listed as
   left is never drawn as the right arm.
2. Dams, gauges, towns and confluences keep their order along the river.
3. A stream is left out only if nothing listed lies on it or above it.
4. A sheet counts its own reservoir and every one upstream exactly once, however many dams hold each
   back, and no other.
5. A dam's sheet shows everything that its water passes on the way out, in order, and nothing else.
6. The larger arm of each confluence runs straight, and the other turns off at a right angle.
7. No label covers another label or a stream, and no two streams cross.
8. Cutting a river into head reaches changes no chain's order or distances, no total, and no
   flood's time, water or outcome.
9. Everything in a dam's chain, down to the first dam that holds, is in its flood exactly once.
10. No figure counts a reservoir's water or a town's people twice.
11. A flood that reaches a town on any of its riverfronts names that town, and shows its people.
12. Adding a riverfront to a town changes no other row's km, minutes, water or outcome.
13. No row is put on a reach by a name alone that another reach also has.

## Other rules
- Upstream size is the total length of the listed reaches above a point, drawn or not. On a tie, the
  receiving river runs straight.
- Where a larger tributary runs straight, the upper river turns off on the opposite bank. Facing
  downstream, the arm that's on the left on the ground is still on the left.
- A lone tributary at the very top of a reach runs straight on, with no mark of its bank.
- Below a head reach, however short, tributaries aren't forks.
- At one km, going downstream, tributaries come first, then the dam, then gauges, then towns. Among
  those of one kind, the earlier row is downstream. Two dams at one km are refused.
- The top of a reach and km 0 of its head reach are one km, though labels and tables give each row's
  own reach and km, and a blank `min_per_km` goes by the row's own `on`, even for a tributary that
  enters just there. A side tributary's km 0 is above its confluence.
- A row at the top of a reach is drawn above the tick that starts the head reach if it belongs
  above something that's listed at that km 0.
- Tributaries at one km are separate confluences, in the order of their rows, even where that picks
  the main stem. With 5 km and then 4 km listed, and 3 km of river above, the 4 km one runs straight.
- A sheet gives the storage upstream, the dam's own, and their sum.
- Rivers don't split. Each reach flows into one other, and a list has one outlet.
- The drawing shows names, and no ids.
- Names and ids are compared without regard to case, and any run of spaces counts as one. Two rows
  of one kind with the same id are refused, so that a repeated row can't count a reservoir twice.
  Turkish is the exception for case: Ilısu and ILISU are two names.
- A dam needs either a storage, even if it's 0, or a `shares_with`. A cell that doesn't apply to its
  row has to be blank. A dam's `shares_with` always means a dam, and a town's a town. It's refused
  if it names none, or one that itself shares, or if a town has `people` beside it.
- A dam that lies between two dams of one reservoir is upstream of both, and that reservoir is
  upstream of it.
- A sharing dam's label says "shares with" and the other's name, in place of a storage. A town's
  further riverfront says so too.
- A town's riverfronts are one town in a sheet's "towns with no figure", and in the basin's heading.
- "each town counted once" comes last under a sheet's total, and even if that town has no figure.
- No water passes between a town's riverfronts, so each is upstream, downstream, flooded or faded by
  its own place alone. They may be on one reach, and even at one km.
- A stretch that's both downstream and draining shows as downstream. The stream below another dam
  of a reservoir isn't marked as draining unless it too leads to a dam that drains to this one.
- Numbers are exact, with up to 3 decimals for km and 6 for storage. More are refused, not rounded.
- A row inside a quoted cell is refused with its own line, and the message gives the line that it's
  joined to. Only the list's own separator splits it.
- Cells may be separated by commas, semicolons, tabs or bars. A number has a decimal point and no
  mark for thousands, so 96,5 is refused. Between semicolons, so is one such as 1.240, since it
  often means 1240. Elsewhere that's 1.24.
- The basin is named after the reach at its outlet.
- A reach is drawn whole or not at all, so an empty upper river still shows where a larger tributary
  joins it. The main stem is always drawn, and each stream that's drawn goes on up to its source.
- Adjoining reaches with one name are labeled as one river, spelled as the highest one has it.
- A sheet's file name has the words of its dam's id in lower case, joined by dashes.
- Dams whose file names would be the same get `_2`, `_3` and so on, in the order of their rows.
- `save` replaces its own files and removes none. It warns of a `dam-*.svg` that's for no listed dam.
- A flood's time on each stretch goes by the reach that the stretch is on.
- A dam that stores 0 still has a flood, of no water. It stops at the next reservoir, which holds.
- Of a reservoir that holds, only the dams that the flood reaches have rows. Each has its own time,
  and the water that reaches all of them.
- A reservoir that fails does so when the first water reaches it, even if it takes later water to
  use up its spare room. Water that only its own failure would set free can't make it fail.
- A flood can cross a reservoir to a dam further up and come down again, even through the named dam.
  Whatever it sets free on the way counts as reaching that reservoir, and goes on below all its dams.
- In a tie of times, all the dams, gauges and towns down the streams count, flooded or not. Each
  riverfront counts, so adding one can change the order of rows that tie.
- A sheet's total of people is 0 if its flood reaches no town that has a figure.
