# Dams Along The River

Straightens a branching river system into an SVG schematic of its dams, gauges and towns. The main
stem runs straight down the page, and tributaries turn off at right angles on their true banks. Each
dam gets a sheet that highlights the chain downstream of it and totals the storage upstream.

## Running it
Build it with `stet build`, and then:

    tmp/main save examples/alder.csv tmp/alder    # basin.svg, and dam-NAME.svg for each dam
    tmp/main basin examples/alder.csv > tmp/basin.svg
    tmp/main sheet examples/alder.csv "Highgate Dam" > tmp/highgate.svg

A reach with nothing listed on or above it is left out, unless you add `--all-streams`. The exit
code is 1 for a mistake in the list or an unknown dam, and 2 for a wrong command line or a file that
can't be read or written.

## The list
It's a CSV file in UTF-8. Rows and columns may come in any order, and other columns are ignored.

    kind,name,on,km,bank,length_km,storage_hm3
    reach,River Alder,,,,168,
    reach,River Wren,River Alder,24,left,61,
    reach,Snow Beck,River Wren,,head,11,
    dam,Long Water,River Wren,37,,,96.5
    gauge,Osier Mill,River Wren,19,,,
    town,Aldermouth,River Alder,3,,,

| Column | Meaning |
|-|-|
| `kind` | `reach`, `dam`, `gauge` or `town`. A reach is a whole river or any piece of one. |
| `name` | What the label says. |
| `id` | Optional. It tells apart rows with one name, and replaces the name in `on` and after `sheet`. |
| `on` | The reach that this lies on or flows into. It's blank for the one reach that leaves the basin. |
| `km` | How far up that reach, from its downstream end. |
| `bank` | Where a reach enters: `left` or `right`, facing downstream, or `head`, with no km, if it carries on from the other's top end. |
| `length_km` | A reach's length. |
| `storage_hm3` | A dam's storage, in millions of cubic metres. |

Every sheet shows the whole basin, so 500 dams on 2,000 reaches take about 4 seconds and 850 MB.

## What's proved, and what's tested
Proved, for any river network once the rows have been joined into one:
- A dam's total adds up its own storage and that of each place upstream exactly once, and nothing
  else. Each dam above it is in its list of reservoirs once.
- A dam's chain has just the features that its water passes and the outlet, in the order that the
  water flows. Just the places on that path are marked as downstream.
- A place with anything listed at or above it is marked as one that has to be drawn.
- Of a confluence's two arms, the one that's chosen to run straight is at least as large, and the
  one on the left stays on the left. Turning a tributary into place puts it on the bank that was
  asked for, and doesn't swap its own banks.
- The rectangles that are set aside for labels and streams never overlap.

Only tested: reading and joining the rows, following those marks and choices to draw the streams,
the order of features along a line, the distances, that lines and text keep to their rectangles, and
writing the SVG. Random basins are compared with a plain model, and test/read_back.py checks the
banks, order, highlights and totals in the saved files themselves.
