# Dams Along The River

This program is for a dam safety office that keeps a list of its rivers, dams, gauges and towns. It
draws that list as a straightened schematic in SVG, which shows what lies upstream of what. It makes
a sheet for each dam, and it can say who is flooded, and how soon, if a dam fails.

## A first run
The list is a CSV file with a row for each river, dam, gauge and town. This is examples/saddle.csv:

    kind,name,on,km,bank,length_km,storage_hm3,shares_with,min_per_km,spare_hm3,people
    reach,Alder,,,,100,,,6,,
    reach,Beck,Alder,20,left,15,,,2,,
    dam,High,Alder,70,,,40,,,,
    dam,Main,Alder,30,,,900,,,39.9,
    dam,Saddle,Beck,12,,,,Main,,,
    town,Holt,Alder,22,,,,,,,800
    town,Nook,Beck,9,,,,,,,
    dam,Mill,Beck,4,,,2,,,,
    town,Meet,Alder,18,,,,,,,4500
    dam,Low,Alder,10,,,5,,,1000,
    town,Port,Alder,5,,,,,,,30000

The Beck enters the Alder from the left, 20 km above the outlet. Saddle is a second dam of Main's
reservoir. To build the program and draw that list, run these in the project's folder:

    $ stet build
    $ tmp/main save examples/saddle.csv tmp/saddle
    saved the basin and 5 sheets

Open tmp/saddle/basin.svg in a browser. The Alder runs straight down the page, and the Beck turns
off it at a right angle, on its true bank. Beside that file is a sheet for each dam, such as
dam-high.svg. A sheet shows in red the dam's *chain*, which is all that its water passes on the way
to the outlet. Its tables list that chain, the storage upstream and the dam's flood.

To get a flood as CSV, name the dam that fails:

    $ tmp/main flood examples/saddle.csv High
    kind,name,reach,km_from_dam,minutes,water_hm3,people,outcome
    dam,Saddle,Beck,40,240,40,,fails
    dam,Main,Alder,40,240,40,,fails
    town,Nook,Beck,43,246,940,,
    dam,Mill,Beck,48,256,940,,fails
    town,Meet,Alder,54,276,942,4500,
    town,Holt,Alder,48,288,940,800,
    dam,Low,Alder,62,324,942,,holds

High's 40 hm³ is more than the 39.9 that Main's reservoir has to spare, so Main and Saddle both fail
after 240 minutes. The water runs down both rivers until Low holds it, so Port isn't reached.

**A flood is a rough screening, and no hydraulic study.** It knows nothing of depth, terrain or the
size of a breach, and it never spreads out or dies down.

The rest of this page gives the finer points, and ends with
[what's proved and what's only tested](#whats-proved-and-whats-tested). NOTES.md has the rarer rules.

## Commands
| Command | What it does |
|-|-|
| `save LIST FOLDER` | It saves basin.svg, and dam-NAME.svg for each dam. |
| `basin LIST` | It prints the basin as SVG. |
| `sheet LIST DAM` | It prints one dam's sheet as SVG. |
| `flood LIST DAM` | It prints one dam's flood as CSV. |

The exit code is 1 for a mistake in the list or an unknown dam, and 2 for a wrong command line or a
file that can't be read or written. A `save` that fails may leave old sheets beside new ones.

A sheet's file name is cut at 120 bytes, not counting `dam-`, `.svg` or a number such as `_2`. That
is 40 characters of Thai or Hindi, and dams that are alike that far are told apart by number.

## Writing the list
The file is in UTF-8, and its cells may be separated by commas, semicolons, tabs or bars. Rows and
columns may come in any order. For a larger list, see examples/alder.csv.

| Column | Meaning |
|-|-|
| `kind` | `reach`, `dam`, `gauge` or `town`. A reach is a whole river or any piece of one. |
| `name` | What the label says. |
| `id` | Optional. It tells apart rows with one name, and replaces the name in `on`, in `shares_with` and after `sheet` or `flood`. |
| `on` | The reach that this lies on or flows into. It's blank for the one reach that leaves the basin. |
| `km` | How far up that reach, from its downstream end. |
| `bank` | Where a reach enters: `left` or `right`, facing downstream, or `head`, with no km, if it carries on from the other's top end. |
| `length_km` | A reach's length. |
| `storage_hm3` | A dam's storage, in millions of cubic metres. |
| `shares_with` | Optional. The row that has this dam's storage or this town's people, as described below. |
| `min_per_km` | Optional. The minutes that a flood takes per km of a reach, which is above 0. A blank takes the value of the reach that it's `on`. |
| `spare_hm3` | Optional. For a dam that has a storage, how much more its reservoir can take. A blank is 0. |
| `people` | Optional. How many live in a town, in digits only. A blank is unknown. |

Rivers don't split, so a list can't have a delta, a bypass or a second outlet. A list that's cut
short may still be accepted, with rows missing or its last number shortened.

### Headings
Any other column is taken for the office's own, and is ignored with no warning. But a heading that's
nearly one of those above, such as `shares with` or `Spare (hm³)`, is refused unless the list has
the right one too. It's nearly right only if it matches once ³ is read as 3, and case, spaces,
underscores, hyphens and round or square brackets are ignored. So `population`, `spare` and `poeple`
are all taken for the office's own.

### Numbers
Numbers are exact. A km or a `min_per_km` may have 3 decimals and an amount of water 6, and more are
refused, not rounded. They have a decimal point and no mark for thousands, so 96,5 is refused. 1.240
is read as 1.24, except between semicolons, where it often means 1240 and is refused as unclear.

### Rows with one name
If several reaches have one name, give each an `id`, and use that in `on`. An `on` that gives such a
name is refused, unless a reach has just that in its `id` cell. So an `on` that gives the wrong
reach's id is accepted, even if that id is also the name of several.

In `shares_with`, and after `sheet` or `flood`, a name that several rows have isn't refused. It means
the dam or town that has it as its id, or has no id.

### Cells of several lines
A quoted cell may have several lines. But two ditto marks (`"`) would make one cell of the rows
between them, so a line that begins inside a quoted cell is refused if it looks like a row. It does
if, split at every separator, it has at least as many cells as the header, and one of the four kinds
under `kind`.

Ditto marks can therefore still hide a row that's short or has its kind misspelled. And a sound cell
of several lines can be refused, as one in the first column is, so put it on one line.

### A reservoir with several dams
Give one dam the storage. Each of the others names it in `shares_with` and leaves `storage_hm3`
blank, as Saddle does above. Don't list a saddle dam with a storage of 0, or it will look safe: such
a dam floods with no water, so the next dam holds.

The dams may be on any reaches, and each one's sheet shows the reservoir's storage as its own.
Whatever drains to one of them counts as draining to all, so it and that reservoir are upstream of
every dam below any of them. The reservoir has one row on such a sheet, that of the dam with the
storage. A chain follows the streams down from its own dam alone.

### A town on several rivers
Such a town needs a row for each *riverfront*, with its own name or id. One row has the people. Each
of the others names it in `shares_with` and leaves `people` blank, as in examples/feather.csv:

    kind,name,on,km,bank,length_km,storage_hm3,shares_with,min_per_km,spare_hm3,people
    reach,Feather,,,,117,,,9,,
    reach,Yuba,Feather,44,left,64,,,5,,
    dam,Oroville,Feather,115,,,4364,,,,
    dam,Englebright,Yuba,38,,,86,,,,
    town,Marysville,Yuba,1,,,,,,,12800
    town,Marysville West,Feather,45,,,,Marysville,,,
    town,Nicolaus,Feather,15,,,,,,,200

Each row is drawn, and has its own place in chains and floods, where a further riverfront is called
"Marysville West, part of Marysville". A flood shows the town's people on each riverfront that it
reaches, so adding up `flood`'s `people` column can count a town twice. Use the sheet's total, which
counts them once, and says "each town counted once" if the flood reaches several.

## Reading the pictures
- At each confluence the larger arm runs straight, or the receiving river on a tie. A river's size
  is the length of its listed channels, not its flow or its area. Where a tributary is the larger,
  the river above it turns off on the opposite bank.
- Of two tributaries at one km, the earlier row is downstream. That can make the smaller one the
  main stem, and swapping the rows changes it. NOTES.md says how other ties at one km are settled.
- A lone tributary at the very top of a reach runs straight on, so its bank doesn't show. A second
  one on the same bank there is refused, unless the reach has a head reach.
- A side stream with nothing listed on or above it is left out, unless a larger tributary has turned
  it aside or you add `--all-streams` to the command.
- The drawing shows no ids, so dams with one name look alike there. A river in several reaches
  starts its kms again at each, with no mark.
- A sheet gives the storage upstream, the dam's own, and their total.

## How a flood is worked out
A flood needs a `min_per_km` on the outlet's reach. Without one, `flood` refuses the list, and sheets
have no flood.

- The named dam fails at minute 0, and its reservoir's storage runs down the streams from there.
  That reservoir's other dams release nothing, and stop nothing.
- Any other reservoir holds, and stops the flood, unless more water reaches it than its spare room.
  Then all of its dams fail when the flood first reaches any of them, and all that water and its own
  storage go on below each.
- Where ways meet again, each reservoir's water counts once. Minutes and km are by the quickest way,
  or the shortest of those that tie. Minutes are rounded down only when they're printed.

`flood` prints a row for each other dam, gauge and town that's reached or fails, and for the outlet
if that's reached, soonest first. Beside an outcome, `water_hm3` is what reaches that reservoir,
without its own storage. Elsewhere it's all that passes. Names are printed as they're listed, so a
spreadsheet may take one such as =A1 for a formula.

A sheet has the same rows in its table "If this dam fails", with the total of people, and a footnote
that it's a rough screening. Nothing in that table is faded on the drawing. The red highlight is
still the chain, even where the flood stops early or leaves it.

## Time and space
Every sheet shows the whole basin, so saving the sheets of 500 dams on 2,000 reaches takes 4 to 14
seconds, and about 850 MB of disk. A flood's work grows with the square of the dams that fail, and
10,000 in a row take about 4 seconds.

## What's proved, and what's tested
`stet prove` checks the proofs, and `stet test --scripts` runs the tests.

The proofs are about what the program works out from a list that it accepts, on a run that finishes.
Reading the list, and turning the answers into SVG or CSV, are only tested.

Proved:
- **Positions.** Each dam, gauge and town is placed once, where its row says. Each tributary enters
  at its row's km and bank. The top of a reach and km 0 of its head reach are one spot. No two dams
  have the same id or spot. No row is put on a reach by a name alone that another reach also has.
- **Order.** Water passes what's on a reach in order of km, and leaves only where that reach enters
  the next. Ties at one spot are settled as NOTES.md says.
- **Sharing.** A dam or town with a `shares_with` gets its storage or people from the row it names.
- **Storage.** A dam's total counts its own reservoir and each one that drains to it exactly once,
  and no other, however many dams hold each back. Each one upstream is listed once.
- **Chains.** A dam's chain has just what its water passes, and then the outlet, in order and at the
  right distances.
- **Highlights.** A sheet marks just the water's path from its dam as downstream. Of the rest, it
  marks just what drains to the dam as draining. It fades nothing that has a row in the flood.
- **Who is flooded.** Everything in a dam's chain, down to the first dam that holds, has a row in
  its flood, and nothing has two. The rows off the chain, such as a town below a saddle dam that
  fails too, are only tested.
- **Flood water.** None is lost on the way down until a dam holds it, and no row counts a reservoir
  twice. Any other reservoir has the same water at all its dams, and is said to fail just when that's
  more than its spare room.
- **People.** Each riverfront in a flood shows its town's people, or no figure if the town has none.
  The total, and the count of towns with no figure, take in just the towns that have a row in the
  flood, once each.
- **Nothing is left out.** Every stream with something listed on or above it is kept, and each dam,
  gauge and town has exactly one point on the drawing.
- **Banks.** At each confluence the larger arm is picked to run straight, or the receiving river on
  a tie. The other is given the bank that keeps the left arm on the left. That the finished drawing
  follows those choices is only tested.
- **Room.** The spaces set aside for labels and streams never overlap. The labels' spaces are on the
  page, and clear of the space for a sheet's tables. That text, lines and symbols stay in their
  spaces is only tested.

Checked on every run: no km or storage is negative, only a dam that doesn't share has storage, and
only a town that doesn't share has people.

Also only tested:
- A flood's minutes, kms and order, and that it has no row or water that it shouldn't.
- Cutting a river into head reaches changes no chain, total or flood.
- A flood names each town that it reaches, and a sheet says when two of its rows are one town.
- Adding a riverfront changes no other row's km, minutes, water or outcome.
- A sound list is accepted, and `sheet` and `flood` find the right dam.
- Headings that are nearly right, and rows inside quoted cells, are refused.
- Empty side streams are left out, and counted in the footnote.
- Each sheet with a flood says that it's a rough screening.
- The lines meet as the streams do, everything gets a label, and the labels and tables say the right
  things.

The tests compare random basins with a plain model. test/read_back.py checks the saved pictures
themselves: banks, order, symbols, arrows, highlights and every cell of the tables, and that all is
on the page and no text covers anything. Its basins have head reaches, ties at one km, shared
reservoirs, floods, towns with several riverfronts, and very long names.
