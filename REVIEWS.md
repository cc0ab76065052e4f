# Reviews

## 2027-01-08, at fe669de (riverfronts)
**No bug found.**

### What I tried
- 12,220 floods and sheets on random crowded basins, against a model that I wrote from the tickets
  and NOTES.md. They had head reaches, ties, shared reservoirs, riverfronts and shuffled rows. Every
  CSV row, total of people and total of storage agreed.
- Odd lists: a byte-order mark, CR LF, bare CR, UTF-16, Latin-1, an empty file, a file cut short, a
  row or the whole list twice, a pipe, `flood`'s own output, odd and huge numbers, markup and control
  characters in names, and a town that shares with itself.
- `save` through links, over a folder, four at once and after renaming a dam. Printing to a full disk.
- Sheets in a browser, with Hebrew and Arabic names and two towns of one name.
- Size. With floods, saving 500 sheets on 2,000 reaches took 9 s. On 100,000 reaches, `flood` took
  under 1 s and one picture took 1 to 42 s.

### For the owner to decide
None of these breaks a stated rule, but each could hurt a user. The worst are first.

1. **A flooded town's name can be missing from its flood.** In examples/feather.csv, rename
   Marysville West to West Levee. Oroville's CSV and table then say "West Levee", with 12,800 people,
   and never "Marysville". The drawing fades Marysville, and only the levee's small label links the
   two. Should the row name its town, and the town stay unfaded?
2. **A heading that's nearly right is ignored, with no warning.** With `shares with` as the heading
   in examples/feather.csv, Oroville's total is 200 "and 1 town with no figure", in place of 13,000.
   With `spare_hm³` in examples/saddle.csv, Low fails in High's flood, where it should hold. Should
   such headings be refused?
3. **1.240 is read as 1.24, except between semicolons.** Save examples/saddle.csv with tabs, and
   write Main's storage as 1.240, meaning 1240. In Main's flood Low then holds, and Port's 30,000
   people are missing. Should it be refused between tabs too?
4. **The people in the rows can add up to more than the total** (NOTES.md's open question). Add
   `town,Marysville South,Feather,43,,,,Marysville,,,` to examples/feather.csv. Oroville's rows add
   up to 25,800 and its total is 13,000, which is right. Neither the table nor the CSV says why.
5. **A damaged list can still be valid CSV.** If two rows in a hand-typed list end with a ditto mark
   (`"`) in a notes column, the second row becomes part of the first's note. A town of 5,000 dropped
   out of a flood that way, with exit 0. A list cut short in its last cell turned 200 people into 20.
6. **Sheets have no flood table, and don't say so, if only the outlet's `min_per_km` is blank.**
   Blank the Feather's in examples/feather.csv, and keep the Yuba's. Only `flood` reports it.
7. **A `save` that fails leaves old sheets that look current.** It exits with 2, but nothing on a
   sheet says which list it came from.
8. **A town listed as both Ilısu and ILISU counts twice**, even at one km.
9. **`flood` prints a name such as `=1+1` as it is**, and a spreadsheet may run it.

## 2027-01-08, at c178d92 (a second look)
**No bug found.**

### What I tried
- The drawings of 1,923 new random basins and all their sheets, read back with the checks in
  test/read_back.py. Sixteen tripped a flaw in one check (see the end), and passed the others.
- The tickets' promise that older lists give the same output. 14,989 pictures and floods matched
  builds from before riverfronts (7aac024) and from before floods (b793b2b), byte for byte.
- 4,042 floods before and after cutting rivers into head reaches, mostly right at a dam, gauge, town
  or confluence. Only the `reach` column was allowed to change, and nothing else did.
- Every character of Unicode's first two planes in a name. Each sheet was valid XML, and each name
  came back from the CSV. Cyrillic, Greek and Vietnamese read well in a browser. It had no fonts for
  Chinese, Korean, Thai or Indian scripts, so I couldn't judge those.
- The command line: options in each position, odd and non-UTF-8 paths, and dams called `-1` or
  `help`. Line numbers in messages, after blank lines and cells of several lines.
- `save` killed halfway, with its list replaced while it ran, and into another basin's folder.
- Lists with a reach between each two confluences. With 50,000 reaches and 3,000 dams, a picture
  took about 2 s and 120 MB at most. Saving 300 sheets for a row of weirs that all fail took 5 s.

### For the owner to decide
These are in addition to the nine above. Each could hurt a user, and the worst is first.

1. **Following a message's advice can put a dam on the wrong river.** Without `MC2`, this list is
   refused with "If this is another, give it its own id". With it, the list is accepted, but Top's
   `on` now means the other Mill Creek, as README.md says. `flood` then prints only the outlet, and
   misses Holt. Should a name that two reaches have be refused in `on`, until both have ids?

       kind,name,id,on,km,bank,length_km,storage_hm3,min_per_km,people
       reach,Alder,,,,,100,,5,
       reach,Mill Creek,,Alder,10,left,20,,,
       reach,Mill Creek,MC2,Alder,80,right,20,,,
       dam,Top,,Mill Creek,5,,,40,,
       town,Holt,,Alder,50,,,,,800

2. **A saddle dam that's listed with 0 looks safe.** That was the only way to list one before
   `shares_with`. Give Saddle in examples/saddle.csv a storage of 0 in place of its `shares_with`.
   Its flood then says that Mill holds, and misses Meet's 4,500 people. That follows NOTES.md's rule
   for a dam that stores 0. Should a flood of no water come with a warning?
3. **A sheet doesn't say that its flood is a rough screening.** Only README.md does. High's sheet
   from examples/saddle.csv says that Low "holds", and leaves Port's 30,000 people out of its total,
   with no caution for someone who has only the sheet. Should it have a footnote?
4. **A sheet's file name is cut at 120 bytes of the id, which neither README.md nor NOTES.md says.**
   That's 40 characters of Thai or Hindi. Three dams called
   `โครงการอ่างเก็บน้ำอันเนื่องมาจากพระราชดำริ แห่งที่ 1`, 2 and 3 get one name, with `_2` and `_3`.
   Remove the first and save again, and `_2` is dam 3's sheet. The only warning is about `_3`.

### A flaw in a test
`check_river_names` in test/read_back.py fails on about 1 in 120 sound pictures, such as
`model.crowded` with seed 143. A river's name is exactly as near to its own line as to the end of a
tributary on the far bank, and the check picks the tributary. The gate's seeds don't meet this today.
