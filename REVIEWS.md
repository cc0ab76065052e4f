# Reviews

## 2027-01-08, at fe669de (riverfronts)
**No bug found.**

### What I tried
- 12,220 floods and sheets on random crowded basins, against a model that I wrote from the tickets
  and NOTES.md. They had head reaches, ties, shared reservoirs, riverfronts and shuffled rows. Every
  CSV row, total of people and total of storage agreed.
- Odd lists: a byte-order mark, CR LF, bare CR, UTF-16, Latin-1, an empty file, a file cut short, a
  row or the whole list twice, a pipe, `flood`'s own output, odd and huge numbers, markup and control
  characters in names, and a town that shares with itself.
- `save` through links, over a folder, four at once and after renaming a dam. Printing to a full disk.
- Sheets in a browser, with Hebrew and Arabic names and two towns of one name.
- Size. With floods, saving 500 sheets on 2,000 reaches took 9 s. On 100,000 reaches, `flood` took
  under 1 s and one picture took 1 to 42 s.

### For the owner to decide
None of these breaks a stated rule, but each could hurt a user. The worst are first.

1. **A flooded town's name can be missing from its flood.** In examples/feather.csv, rename
   Marysville West to West Levee. Oroville's CSV and table then say "West Levee", with 12,800 people,
   and never "Marysville". The drawing fades Marysville, and only the levee's small label links the
   two. Should the row name its town, and the town stay unfaded?
2. **A heading that's nearly right is ignored, with no warning.** With `shares with` as the heading
   in examples/feather.csv, Oroville's total is 200 "and 1 town with no figure", in place of 13,000.
   With `spare_hm³` in examples/saddle.csv, Low fails in High's flood, where it should hold. Should
   such headings be refused?
3. **1.240 is read as 1.24, except between semicolons.** Save examples/saddle.csv with tabs, and
   write Main's storage as 1.240, meaning 1240. In Main's flood Low then holds, and Port's 30,000
   people are missing. Should it be refused between tabs too?
4. **The people in the rows can add up to more than the total** (NOTES.md's open question). Add
   `town,Marysville South,Feather,43,,,,Marysville,,,` to examples/feather.csv. Oroville's rows add
   up to 25,800 and its total is 13,000, which is right. Neither the table nor the CSV says why.
5. **A damaged list can still be valid CSV.** If two rows in a hand-typed list end with a ditto mark
   (`"`) in a notes column, the second row becomes part of the first's note. A town of 5,000 dropped
   out of a flood that way, with exit 0. A list cut short in its last cell turned 200 people into 20.
6. **Sheets have no flood table, and don't say so, if only the outlet's `min_per_km` is blank.**
   Blank the Feather's in examples/feather.csv, and keep the Yuba's. Only `flood` reports it.
7. **A `save` that fails leaves old sheets that look current.** It exits with 2, but nothing on a
   sheet says which list it came from.
8. **A town listed as both Ilısu and ILISU counts twice**, even at one km.
9. **`flood` prints a name such as `=1+1` as it is**, and a spreadsheet may run it.
