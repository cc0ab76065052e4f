# Notes

## Rules that must always hold
1. A tributary enters from its true bank, as seen facing downstream. Of two forks, the one listed as
   left is never drawn as the right arm.
2. Dams, gauges, towns and confluences keep their order along the river.
3. A stream is left out only if nothing listed lies on it or above it.
4. The larger arm of each confluence runs straight, and the other turns off at a right angle.
5. No label covers another label or a stream, and no two streams cross.
6. No row is put on a reach by a name alone that another reach also has.
7. No figure counts a reservoir's water or a town's people twice. A sheet's storage counts its own
   reservoir and every one upstream, however many dams hold each back, and no other.
8. A dam's chain has everything that its water passes on the way out, in order, and nothing else.
   All of it, down to the first dam that holds, is in the dam's flood exactly once.
9. A flood that reaches a town on any of its riverfronts names that town, and shows its people.
10. Cutting a river into head reaches changes no chain's order or distances, no total, and no
    flood's time, water or outcome.
11. Adding a riverfront to a town changes no other row's km, minutes, water or outcome.

## Other rules
These are the ones that neither SPEC.md nor README.md gives.

### Reading the list
- Names and ids are compared without regard to case, and any run of spaces counts as one. Turkish is
  the exception for case: Ilısu and ILISU are two names.
- Two rows of one kind with the same id are refused, and so are two dams at one km.
- A dam needs either a storage, even if it's 0, or a `shares_with`. A cell that doesn't apply to its
  row has to be blank.
- A dam's `shares_with` always means a dam, and a town's a town. It's refused if it names none, or
  one that itself shares.
- A row inside a quoted cell is refused with its own line, and the message gives the line that it's
  joined to. Only the list's own separator splits it.

### Things at one km
- Going downstream, tributaries come first, then the dam, then gauges, then towns. Among those of
  one kind, the earlier row is downstream, so each tributary has a confluence of its own.
- The top of a reach and km 0 of its head reach are one km, but a side tributary's km 0 is above its
  confluence. Labels, tables and a blank `min_per_km` go by each row's own `on` and `km`.
- Tributaries at the very top of a reach are forks, unless it has a head reach, however short.
- A row at the top of a reach is drawn above the tick that starts the head reach if it belongs
  above something that's listed at that km 0.

### The drawing
- The basin is named after the reach at its outlet.
- A river's size counts the reaches that are left out too.
- A reach is drawn whole or not at all. The main stem is always drawn, and each stream that's drawn
  goes on up to its source.
- Adjoining reaches with one name are labeled as one river, spelled as the highest one has it.
- The label of a dam or a town that shares says "shares with" and the other's name, and no storage.
- On a sheet, a stretch that's both downstream and draining shows as downstream. The stream below
  another dam of a reservoir is marked as draining only if it too leads to a dam that drains to the
  sheet's.

### Saving
- A sheet's file name has the words of its dam's id in lower case, joined by dashes. Names that
  would be the same are numbered in the order of their dams' rows.
- `save` replaces its own files and removes none. It warns of a `dam-*.svg` that's for no listed dam.

### Reservoirs and towns with several rows
- A dam that lies between two dams of one reservoir is upstream of both, and that reservoir is
  upstream of it.
- No water passes between a town's riverfronts, so each is upstream, downstream, flooded or faded by
  its own place alone. They may be on one reach, and even at one km.
- They are one town in the basin's heading, and in a sheet's "towns with no figure". "each town
  counted once" comes last under the total, even if that town has no figure.

### Floods
- A flood's time on each stretch goes by the reach that the stretch is on.
- Of a reservoir that holds, only the dams that the flood reaches have rows, each with its own time.
- A reservoir that fails does so when the first water reaches it, even if it takes later water to
  use up its spare room. Water that only its own failure would set free can't make it fail.
- A flood can cross a reservoir to a dam further up and come down again, even through the named dam.
  Whatever it sets free on the way counts as reaching that reservoir, and goes on below all its dams.
- Of rows with one time, the one with more dams, gauges and riverfronts down the streams from it
  comes first, whether or not those are flooded. Then the earlier row does, and the outlet is last.
- A sheet's total of people is 0 if its flood reaches no town that has a figure.
