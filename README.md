# Dams Along The River

Straightens a branching river system into an SVG schematic of its dams, gauges and towns. The main
stem runs straight down the page, and tributaries turn off at right angles on their true banks. Each
dam gets a sheet that highlights the chain downstream of it and totals the storage upstream. The
`flood` command says who is flooded, and how soon, if a dam fails.

## Running it
Build it with `stet build`, and then:

    tmp/main save examples/alder.csv tmp/alder    # basin.svg, and dam-NAME.svg for each dam
    tmp/main basin examples/alder.csv > tmp/basin.svg
    tmp/main sheet examples/alder.csv "Highgate Dam" > tmp/highgate.svg
    tmp/main flood examples/saddle.csv High > tmp/high.csv

A side stream with nothing listed on or above it is left out, unless a larger tributary has turned
it aside or you add `--all-streams`. The exit code is 1 for a mistake in the list or an unknown dam,
and 2 for a wrong command line or a file that can't be read or written. A `save` that fails may
leave old sheets beside new ones.

## The list
It's a CSV file in UTF-8. Rows and columns may come in any order, and other columns are ignored. The
order of the rows settles ties at one km, as NOTES.md says.

    kind,name,on,km,bank,length_km,storage_hm3
    reach,River Alder,,,,168,
    reach,River Wren,River Alder,24,left,61,
    reach,Snow Beck,River Wren,,head,11,
    dam,Long Water,River Wren,37,,,96.5
    gauge,Osier Mill,River Wren,19,,,
    town,Aldermouth,River Alder,3,,,

| Column | Meaning |
|-|-|
| `kind` | `reach`, `dam`, `gauge` or `town`. A reach is a whole river or any piece of one. |
| `name` | What the label says. |
| `id` | Optional. It tells apart rows with one name, and replaces the name in `on`, in `shares_with` and after `sheet` or `flood`. |
| `on` | The reach that this lies on or flows into. It's blank for the one reach that leaves the basin. |
| `km` | How far up that reach, from its downstream end. |
| `bank` | Where a reach enters: `left` or `right`, facing downstream, or `head`, with no km, if it carries on from the other's top end. |
| `length_km` | A reach's length. |
| `storage_hm3` | A dam's storage, in millions of cubic metres. |
| `shares_with` | Optional. For a dam that holds back another's reservoir, the dam whose row has the storage. Leave `storage_hm3` blank. For a town's further riverfront, the town whose row has the people. Leave `people` blank. |
| `min_per_km` | Optional. The minutes that a flood takes per km of a reach: above 0, with up to 3 decimals. A blank takes the value of the reach that it's `on`. |
| `spare_hm3` | Optional. For a dam that has a storage, how much more its reservoir can take. A blank is 0. |
| `people` | Optional. How many live in a town, in digits only. A blank is unknown. |

The dams of one reservoir may be on any reaches, and each shows its storage as its own. Whatever
drains to one of them counts as draining to all, so it and that reservoir are upstream of every dam
below any of them. The reservoir has one row on such a sheet, that of the dam with the storage. A
chain follows the streams down from its own dam alone.

A town that lies on more than one river needs a row for each riverfront, with its own name or id.
One row has the people, and the others name it in `shares_with`, as in examples/feather.csv:

    kind,name,on,km,bank,length_km,shares_with,people
    reach,Feather,,,,117,,
    reach,Yuba,Feather,44,left,64,,
    town,Marysville,Yuba,1,,,,12800
    town,Marysville West,Feather,45,,,Marysville,

Each row is drawn, and has its own place in chains and floods. A flood that reaches any of them
shows the town's people there, and a sheet's total counts them once, however many it reaches.

## If a dam fails
**This is a rough screening, and no hydraulic study.** It knows nothing of depth, terrain or the
size of a breach, and its flood never spreads out or dies down.

`flood` needs a `min_per_km` on the outlet's reach. It prints a row for each other dam, gauge and
town that's reached or fails, and for the outlet if that's reached, soonest first:

    kind,name,reach,km_from_dam,minutes,water_hm3,people,outcome
    dam,Saddle,Beck,40,240,40,,fails
    dam,Main,Alder,40,240,40,,fails
    town,Nook,Beck,43,246,940,,
    dam,Mill,Beck,48,256,940,,fails
    town,Meet,Alder,54,276,942,4500,
    town,Holt,Alder,48,288,940,800,
    dam,Low,Alder,62,324,942,,holds

- The named dam fails at minute 0, and its reservoir's storage runs down the streams from there.
  That reservoir's other dams release nothing, and stop nothing.
- Any other reservoir holds, and stops the flood, unless more water reaches it than its spare room.
  Then all of its dams fail when the flood first reaches any of them, and all that water and its own
  storage go on below each.
- Where ways meet again, each reservoir's water counts once. Minutes and km are by the quickest way,
  or the shortest of those that tie. Minutes are rounded down only when they're printed.
- Beside an outcome, `water_hm3` is what reaches that reservoir, without its own storage. Elsewhere
  it's all that passes.

With that `min_per_km`, each sheet has the same rows in a table, "If this dam fails", with the total
of people. Nothing in it is faded on the drawing. The red highlight is still the chain, even where
the flood stops early or leaves it.

## Limits
- A river's size is the length of its listed channels, not its flow or its area. A tributary that's
  larger than the river above it runs straight, and that river turns off on the opposite bank.
- A lone tributary at the very top of a reach runs straight on, so its bank doesn't show. A second
  one on the same bank there is refused, unless the reach has a head reach.
- Of two tributaries at one km, the earlier row is downstream. That can make the smaller one the
  main stem, and swapping the rows changes it.
- A sheet's total includes the dam's own storage. It gives that and the storage upstream as well.
- Rivers don't split, so a list can't have a delta, a bypass or a second outlet.
- Numbers have a decimal point and no mark for thousands. 96,5 is refused, and 1.240 is 1.24, except
  between semicolons, where it's refused as unclear.
- The drawing shows no ids, so dams with one name look alike there. A river in several reaches
  starts its kms again at each, with no mark.
- Every sheet shows the whole basin, so 500 dams on 2,000 reaches take about 4 seconds and 850 MB.
- A flood's work grows with the square of the dams that fail. 10,000 in a row take about 4 seconds.
- `flood` prints names as they're listed, so a spreadsheet may take one such as =A1 for a formula.
- Adding up `flood`'s `people` column counts a town once for each riverfront that's reached, and the
  CSV doesn't say which rows are one town. Use the sheet's total.

## What's proved, and what's tested
The proofs begin once the CSV has been read into rows, and end before the SVG is written. They're
about lists that are accepted, and runs that finish.

Proved:
- **Places.** Each dam, gauge and town has exactly one place, at the spot that its row gives. The
  top of a reach and km 0 of its head reach are one spot. Each tributary enters at its row's spot
  and bank. No two dams share an id or a spot.
- **Order.** On its own reach, water passes just what's at a lower km, with ties at one spot settled
  as NOTES.md says, on whichever side of a join they're listed. It gets to another reach only
  through the place where its own enters.
- **Totals.** A dam that shares is tied to the dam that its row names. A dam's total adds up its own
  reservoir and each one that drains to it exactly once, and nothing else, through any number of
  shared reservoirs. Each of those but its own is in its list of reservoirs once.
- **Chains.** A dam's chain has just the features that its water passes and the outlet, in the order
  that the water flows, at the distances that the rows' kms give. Its sheet marks just the places on
  that path as downstream, and of the rest, just those that drain to it as draining.
- **Floods.** Everything in a dam's chain, down to the first dam that holds, has exactly one row in
  its flood, and nothing has two. A row's water counts no reservoir twice. The named dam's storage,
  and all water at a place that doesn't hold, gets to the next place down. All the dams of any other
  reservoir have the same water, and their rows say that they fail just if it's more than the spare
  room. A sheet marks nothing in its flood as faded.
- **People.** A town that shares is tied to the town that its row names, which doesn't itself share.
  Each riverfront's row in a flood has that town's people, or no figure if it has none. The total of
  people, and the count of towns with no figure, take in each town that has a row in the flood
  exactly once, and no other.
- **Streams.** Each stream takes its places in order. At every confluence the larger arm runs
  straight, or the river does on a tie, and the arm that's on the left stays on the left. Of two
  forks at the top of a reach with no head reach, the one that turns off does so on its listed bank.
- **Nothing is left out.** A place with anything listed at or above it is on exactly one stream, and
  each dam, gauge and town has exactly one point on the schematic's lines.
- **Room.** The rectangles that are set aside for labels and streams never overlap. The labels' are
  within the drawing's bounds, and the position that's worked out for the drawing puts those bounds
  inside the margins, clear of the room for a sheet's tables.
- **Directions.** Joining a tributary puts it on the bank that was asked for, with all of its room,
  and doesn't swap its own banks. The angle that's worked out for a line's symbols points upstream.
  A label whose room is to the left or right of its symbol is written away from it.

Checked on every run: no km or storage is negative, only a dam that doesn't share has storage,
only a town that doesn't share has people, and each point of a stream's line is further up it than
the one before.

Only tested: reading the CSV; that a sound list is accepted; that cutting a river into head reaches
changes no chain, total or flood; that adding a riverfront changes no other row's km, minutes, water
or outcome; a flood's minutes, kms and order, its rows off the chain, and that it has no row or
water that it shouldn't; that the empty side streams are left out, and counted in the footnote; that
the layout asks for each stream's true bank, and its lines meet as the streams do; that each feature
and river gets a label; that lines, symbols and text keep to their room; what the labels and tables
say; that `sheet` and `flood` find the right dam; and writing and saving the SVG and CSV. Random
basins are compared with a plain model. test/read_back.py checks the saved files themselves, for
banks, order, symbols, arrows, highlights and every cell of the tables, and that all is on the page
and no text covers anything. Its basins have head reaches, several things at one km, things at both
ends of a reach, shared reservoirs, floods, towns with several riverfronts, and very long names.
