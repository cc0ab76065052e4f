// These run the real main on a simulated machine.
import csv
import server/scenarios { CommandResult, read_file, run_command, write_file }
import ./helpers { flood_header, plain_header, rivers }

// ---- Helpers ----

fn with_tool(scene: fn()) {
  scenarios.run(main, autostart: false, files: [("rivers.csv", rivers)], scene)
}

// The words of a picture, in the order that they're drawn.
fn words(picture: Str) -> Text {
  picture.split_text("</text>").filter_map(part => part.cut_last('>').1).join("|")
}

fn saved_words(name: Str) -> Text {
  words(read_file("out/{name}.svg") else panic("it wasn't saved"))
}

fn storage_words(reservoirs: Str, upstream: Int, own: Int, total: Int) -> Text {
  "|{reservoirs} upstream|{upstream}|This dam&#39;s own|{own}|Total|{total}|"
}

fn expect_flood(list: Str, dam: Str, rows: Str) {
  with_tool(() => {
    write_file("list.csv", list)
    expect run_command("flood list.csv {dam}") == CommandResult {
      stdout: "kind,name,reach,km_from_dam,minutes,water_hm3,people,outcome\n{rows}\n",
    }
  })
}

// Every command has to refuse the list, though `sheet` and `flood` are given one of its dams.
fn expect_refusal(list: Str, dam: Str, message: Str) {
  command =
    each("basin list.csv", "sheet list.csv {dam}", "save list.csv out", "flood list.csv {dam}")
  with_tool(() => {
    write_file("list.csv", list)
    expect run_command(command) == CommandResult { exit_code: 1, stderr: "dams: {message}\n" }
  })
}

// ---- Lists that several tests use ----

// Saddle, on another stream, holds back Main's reservoir.
const saddle = """
  kind,name,on,km,bank,length_km,storage_hm3,shares_with
  reach,Alder,,,,100,,
  reach,Beck,Alder,20,left,15,,
  dam,Saddle,Beck,12,,,,Main
  dam,High,Alder,70,,,40,
  dam,Main,Alder,30,,,900,
  dam,Mill,Beck,4,,,2,
  dam,Low,Alder,10,,,5,
  """

// One reservoir has three dams on one river.
const dikes = """
  kind,name,id,on,km,bank,length_km,storage_hm3,shares_with,reservoir
  reach,Alder,,,,,100,,,
  dam,Main,D17,Alder,30,,,900,,Long Water
  dam,North Dike,,Alder,30.5,,,,d17,Long Water
  dam,South Dike,,Alder,29.8,,,,D17,Long Water
  """

// A flood that fills Main's reservoir leaves by two streams, which meet again.
const two_ways = """
  kind,name,on,km,bank,length_km,storage_hm3,shares_with,min_per_km,spare_hm3,people
  reach,Alder,,,,100,,,6,,
  reach,Beck,Alder,20,left,15,,,2,,
  dam,High,Alder,70,,,40,,,,
  dam,Main,Alder,30,,,900,,,39.9,
  dam,Saddle,Beck,12,,,,Main,,,
  town,Holt,Alder,22,,,,,,,800
  town,Nook,Beck,9,,,,,,,
  dam,Mill,Beck,4,,,2,,,,
  town,Meet,Alder,18,,,,,,,4500
  dam,Low,Alder,10,,,5,,,1000,
  town,Port,Alder,5,,,,,,,30000
  """

// Marysville lies on both rivers.
const feather = flood_header + """
  reach,Feather,,,,117,,,9,,
  reach,Yuba,Feather,44,left,64,,,5,,
  dam,Oroville,Feather,115,,,4364,,,,
  dam,Englebright,Yuba,38,,,86,,,,
  town,Marysville,Yuba,1,,,,,,,12800
  town,Marysville West,Feather,45,,,,Marysville,,,
  town,Nicolaus,Feather,15,,,,,,,200
  """

const west = "Marysville West, part of Marysville"

// Here Marysville has two further riverfronts, and neither's name gives the town away.
const levees = feather.replace("Marysville West", "West Levee")
  + "\ntown,South Levee,Feather,43,,,,marysville,,,"

// ---- Reading the list ----

test "a mistake in the list exits with 1, and a missing file with 2" with scenarios {
  with_tool(() => {
    write_file("bad.csv", "{rivers}\ntown,Far,Nile,1,,,")
    expect run_command("basin bad.csv")
      == CommandResult { exit_code: 1, stderr: "dams: line 8: there is no reach \"Nile\"\n" }
    expect run_command("basin x")
      == CommandResult { exit_code: 2, stderr: "dams: \"x\": no such file or folder\n" }
  })
}

test "a missing list is reported before its dam is looked for" with scenarios {
  with_tool(() => {
    expect run_command("sheet missing.csv Main")
      == CommandResult { exit_code: 2, stderr: "dams: \"missing.csv\": no such file or folder\n" }
  })
}

test "a spreadsheet's export is read, whatever its order, case and spacing" with scenarios {
  expect_flood(
    "\u{feff}Name;Kind;Owner;On;km;Length_km;Storage_hm3;min_per_km;People\r\n"
      + "Port;Town;;alder;2.5;;;;1200\r\n"
      + ";;;;;;;;\r\n"
      + "Top  Dam;DAM;County, east;Alder;40;;96.5;;\r\n"
      + "Alder;reach;;;;50;;2.5;\r\n",
    "'top dam'",
    "town,Port,Alder,37.5,93,96.5,1200,\noutlet,Outlet,Alder,40,100,96.5,,",
  )
}

test "every command refuses shares with as a heading" with scenarios {
  expect_refusal(
    feather.replace("shares_with", "shares with"),
    "Oroville",
    `line 1: the heading "shares with" has to be shares_with`,
  )
}

test "every command refuses Spare (hm³) as a heading" with scenarios {
  expect_refusal(
    two_ways.replace("spare_hm3", "Spare (hm³)"),
    "High",
    `line 1: the heading "Spare (hm³)" has to be spare_hm3`,
  )
}

test "the office's own headings, and a note of two lines, are ignored" with scenarios {
  expect_flood(
    """
      kind,name,Name_,on,km,km²,length_km,storage_hm3,min_per_km,People,population,notes
      reach,Alder,R1,,,950,100,,5,,,
      dam,Top,D1,Alder,80,120,,40,,,,"Spillway is left of the
      dam, and 12"" pipe on the right"
      town,Holt,T1,Alder,50,,,,,800,790,
      """,
    "Top",
    "town,Holt,Alder,30,150,40,800,\noutlet,Outlet,Alder,80,400,40,,",
  )
}

test "every command refuses a row that's between two ditto marks" with scenarios {
  expect_refusal(
    """
      kind,name,on,km,notes,length_km,storage_hm3,min_per_km,people
      reach,Alder,,,,100,,5,
      dam,Top,Alder,80,surveyed 2019,,40,,
      town,Ford,Alder,60,",,,,300
      town,Holt,Alder,50,",,,,5000
      """,
    "Top",
    "line 5: this looks like a row, but a quote joins it to line 4. "
      + "Replace any ditto marks, or put the cell on one line",
  )
}

test "every command refuses a bad or misplaced value for a flood" with scenarios {
  (row, message) = each(
    (
      "dam,Saddle,Alder,30.5,,,,Main,,50,",
      "spare_hm3 has to be blank for a dam that has a shares_with",
    ),
    ("town,Port,Alder,5,,,,,,,1.200", `people has to be digits only, not "1.200"`),
  )
  expect_refusal(
    flood_header + "reach,Alder,,,,100,,,6,,\ndam,Main,Alder,30,,,900,,,,\n{row}",
    "Main",
    "line 4: {message}",
  )
}

test "every command refuses a cell of several lines in the first column" with scenarios {
  expect_refusal(
    "name,kind,on,km,length_km,storage_hm3\nAlder,reach,,,100,\n\"Top\nDam\",dam,Alder,5,,4\n",
    "'Top Dam'",
    "line 4: this looks like a row, but a quote joins it to line 3. "
      + "Replace any ditto marks, or put the cell on one line",
  )
}

test "every command refuses 1.240 between semicolons" with scenarios {
  expect_refusal(
    "kind;name;on;km;length_km;storage_hm3\nreach;Alder;;;50;\ndam;Main;Alder;30;;1.240\n",
    "Main",
    `line 3: storage_hm3 "1.240" is unclear between semicolons, so write 1240 or 1.2400`,
  )
}

test "every command refuses reaches that flow round in a circle" with scenarios {
  expect_refusal(
    plain_header + """
      reach,Alder,,,,100,
      reach,Beck,Wren,2,left,10,
      reach,Wren,Beck,,head,10,
      dam,Top,Beck,5,,,4
      """,
    "Top",
    `line 3: water from "Beck" goes round in a circle and never reaches the outlet`,
  )
}

// ---- Names and ids ----

test "rows with one name are told apart by their ids" with scenarios {
  with_tool(() => {
    write_file(
      "ids.csv",
      """
        kind,id,name,on,km,bank,length_km,storage_hm3
        reach,A1,Alder,,,,10,
        reach,A2,Alder,A1,,head,10,
        dam,D1,Mill,A1,5,,,1
        dam,D2,Mill,A2,5,,,2
        """,
    )

    expect words(run_command("basin ids.csv").stdout).count("|Alder|") == 1
    expect words(run_command("sheet ids.csv d2").stdout).contains("|Mill (D1)|Alder|10|Outlet|15|")
  })
}

test "sheet finds a dam by a name that's copied from the list" with scenarios {
  with_tool(() => {
    write_file("rivers.csv", "{rivers}\ndam,Lock\u{a0}5,Alder,1,,,7")
    result = run_command("sheet rivers.csv Lock\u{a0}5")
    expect result.stderr == ""
    expect result.stdout.contains("<title>Lock 5</title>")
  })
}

test "only a dam has a sheet" with scenarios {
  with_tool(() => {
    expect run_command("sheet rivers.csv Wren") == CommandResult {
      exit_code: 1,
      stderr: "dams: there is no dam \"Wren\". If it has an id, give that\n",
    }
  })
}

test "only a dam has a flood" with scenarios {
  with_tool(() => {
    write_file("list.csv", two_ways)
    expect run_command("flood list.csv Holt") == CommandResult {
      exit_code: 1,
      stderr: "dams: there is no dam \"Holt\". If it has an id, give that\n",
    }
  })
}

test "every command refuses an on that gives the name of two reaches" with scenarios {
  expect_refusal(
    """
      kind,name,id,on,km,bank,length_km,storage_hm3,min_per_km,people
      reach,Alder,,,,,100,,5,
      reach,Mill Creek,,Alder,10,left,20,,,
      reach,Mill Creek,MC2,Alder,80,right,20,,,
      dam,Top,,Mill Creek,5,,,40,,
      town,Holt,,Alder,50,,,,,800
      """,
    "Top",
    `line 5: several reaches are called "Mill Creek". Give each an id, and use it in on`,
  )
}

test "on may give the name of two reaches if it's in one's id cell" with scenarios {
  expect_flood(
    """
      kind,name,id,on,km,bank,length_km,storage_hm3,min_per_km,people
      reach,Alder,,,,,100,,5,
      reach,Mill Creek,Mill Creek,Alder,10,left,20,,,
      reach,Mill Creek,MC2,Alder,80,right,20,,,
      dam,Top,,mc2,5,,,40,,
      town,Nook,,mill creek,2,,,,,60
      town,Holt,,Alder,50,,,,,800
      """,
    "Top",
    "town,Holt,Alder,35,175,40,800,\noutlet,Outlet,Alder,85,425,40,,",
  )
}

// ---- The basin's picture ----

test "basin prints the schematic, with names escaped" with scenarios {
  with_tool(() => {
    result = run_command("basin rivers.csv")
    expect result.exit_code == 0 and result.stdout.starts_with("<svg ")
    expect result.stdout.contains(">2 dams · 0 gauges · 1 town · 102.5 hm³ of storage<")
    expect result.stdout.contains(">Ely &amp; &lt;Soham&gt;<")
  })
}

test "an empty stream is counted in a footnote, or drawn on request" with scenarios {
  with_tool(() => {
    usual = run_command("basin rivers.csv").stdout
    expect not usual.contains("Dry Gill") and usual.contains("on or above: 1 reach.")

    full = run_command("basin rivers.csv --all-streams").stdout
    expect full.contains(">Dry Gill<") and not full.contains("Left out")
  })
}

// ---- Saving ----

test "save writes what basin and sheet print" with scenarios {
  with_tool(() => {
    expect run_command("save rivers.csv out")
      == CommandResult { stdout: "saved the basin and 2 sheets\n" }
    expect read_file("out/basin.svg") == run_command("basin rivers.csv").stdout
    expect read_file("out/dam-low.svg") == run_command("sheet rivers.csv Low").stdout
    expect read_file("out/dam-high.svg") == run_command("sheet rivers.csv High").stdout
  })
}

test "save points out a sheet whose dam has left the list, and keeps it" with scenarios {
  with_tool(() => {
    _ = run_command("save rivers.csv out")
    write_file("rivers.csv", rivers.replace("High", "Top"))
    expect run_command("save rivers.csv out").stderr
      == "dams: dam-high.svg isn't for any dam in this list, and may be out of date\n"
    expect read_file("out/dam-high.svg") is not none
  })
}

test "dams that would share a file are numbered in the order of their rows" with scenarios {
  with_tool(() => {
    write_file("rivers.csv", "{rivers}\ndam,Low?,Alder,1,,,7")
    _ = run_command("save rivers.csv out")
    expect read_file("out/dam-low.svg") == run_command("sheet rivers.csv Low").stdout
    expect read_file("out/dam-low_2.svg") == run_command("sheet rivers.csv Low?").stdout
  })
}

// ---- A sheet's chain and storage ----

test "a sheet lists the chain downstream and totals the storage upstream" with scenarios {
  with_tool(() => {
    low = words(run_command("sheet rivers.csv low").stdout)
    expect low.contains("|1 reservoir upstream|2.5|This dam&#39;s own|100|Total|102.5|")
    expect low.contains("|Reservoirs upstream|hm³|High|Wren|2.5|")

    high = words(run_command("sheet rivers.csv High").stdout)
    expect high.contains("from the dam|Low|Alder|14|Ely &amp; &lt;Soham&gt;|Alder|29|Outlet|34|")
    expect high.contains("|0 reservoirs upstream|0|")
  })
}

// ---- A dam that stores nothing ----

test "a dam that stores nothing has a sheet, and is on the others'" with scenarios {
  with_tool(() => {
    write_file("rivers.csv", "{rivers}\ndam,Weir,Alder,25,,,0")
    expect run_command("save rivers.csv out").stdout == "saved the basin and 3 sheets\n"
    expect read_file("out/dam-weir.svg") == run_command("sheet rivers.csv Weir").stdout
    expect words(run_command("sheet rivers.csv Low").stdout).contains("|Wren|2.5|Weir|Alder|0|")
    expect words(run_command("sheet rivers.csv High").stdout).contains("|Weir|Alder|9|Low|")
  })
}

test "a dam that stores nothing has a flood, which the next dam holds" with scenarios {
  expect_flood(
    flood_header + "reach,A,,,,2000,,,1,,\ndam,Weir,A,2000,,,0,,,,\ndam,Low,A,1,,,0,,,,",
    "Weir",
    "dam,Low,A,1999,1999,0,,holds",
  )
}

test "a flood of no water still lists the towns above the next dam" with scenarios {
  expect_flood(
    flood_header + """
      reach,Alder,,,,100,,,4,,
      dam,Weir,Alder,60,,,0,,,,
      town,Ford,Alder,55,,,,,,,300
      dam,Low,Alder,40,,,90,,,,
      town,Port,Alder,5,,,,,,,30000
      """,
    "Weir",
    "town,Ford,Alder,5,20,0,300,\ndam,Low,Alder,20,80,0,,holds",
  )
}

// ---- The join between a reach and its head reach ----

test "a town at km 0 of a head reach is below a dam at the top of the next" with scenarios {
  with_tool(() => {
    write_file(
      "list.csv",
      """
        kind,name,on,km,bank,length_km,storage_hm3
        reach,Lower,,,,50,
        reach,Upper,Lower,,head,20,
        reach,Beck,Lower,50,left,8,
        town,Ford,Upper,0,,,
        dam,Top,Lower,50,,,90
        gauge,Tailwater,Upper,0,,,
        town,Port,Lower,5,,,
        dam,Side,Beck,3,,,7
        """,
    )

    expect run_command("save list.csv out")
      == CommandResult { stdout: "saved the basin and 2 sheets\n" }

    top = words(run_command("sheet list.csv Top").stdout)
    expect top.contains("the dam|Tailwater|Upper|0|Ford|Upper|0|Port|Lower|45|Outlet|50|")
    expect top.starts_with("Top|Lower, km 50 ") and top.contains("|Total|97|")
    expect top.contains("|Ford|km 0|") and top.contains("|Top|km 50 · 90 hm³|")

    side = words(run_command("sheet list.csv Side").stdout)
    expect side.contains("dam|Top|Lower|3|Tailwater|Upper|3|Ford|Upper|3|Port|Lower|48|Outlet|53|")
  })
}

test "a flood keeps the order at a join, and its times are exact until printed" with scenarios {
  expect_flood(
    flood_header + """
      reach,Lower,,,,50,,,2.5,,
      reach,Upper,Lower,,head,20,,,1.5,,
      town,Ford,Upper,0,,,,,,,300
      gauge,Tailwater,Upper,0,,,,,,,
      dam,Top,Lower,50,,,90,,,6.999999,
      dam,High,Upper,3,,,7,,,,
      town,Port,Lower,5,,,,,,,30000
      """,
    "High",
    """
      dam,Top,Lower,3,4,7,,fails
      gauge,Tailwater,Upper,3,4,97,,
      town,Ford,Upper,3,4,97,300,
      town,Port,Lower,48,117,97,30000,
      outlet,Outlet,Lower,53,129,97,,
      """,
  )
}

test "rows at a join keep their own reach, and a tributary there takes its pace" with scenarios {
  expect_flood(
    flood_header + """
      reach,Lower,,,,50,,,6,,
      reach,Upper,Lower,,head,20,,,2,,
      reach,Beck,Lower,50,left,8,,,,,
      town,Ford,Lower,50,,,,,,,300
      town,Quay,Upper,0,,,,,,,40
      gauge,Staff,Lower,50,,,,,,,
      dam,Top,Upper,0,,,90,,,,
      dam,Side,Beck,3,,,7,,,,
      """,
    "Side",
    """
      dam,Top,Upper,3,18,7,,fails
      gauge,Staff,Lower,3,18,97,,
      town,Quay,Upper,3,18,97,40,
      town,Ford,Lower,3,18,97,300,
      outlet,Outlet,Lower,53,318,97,,
      """,
  )
}

// ---- What shares_with may name ----

test "a town shares with a town and a dam with a dam, even if the two have one id" with scenarios {
  with_tool(() => {
    write_file(
      "list.csv",
      """
        kind,name,id,on,km,length_km,storage_hm3,shares_with
        reach,Alder,,,,100,,
        town,Quay,,Alder,5,,,h
        town,Holt,H,Alder,6,,,
        dam,Holt Dam,H,Alder,30,,900,
        dam,Dike,,Alder,31,,,h
        town,Wharf,,Alder,7,,,H
        """,
    )

    shown = words(run_command("basin list.csv").stdout)
    expect shown.contains("|Quay|km 5 · shares with Holt|")
    expect shown.contains("|Wharf|km 7 · shares with Holt|")
    expect shown.contains("|Dike|km 31 · shares with Holt Dam|")
  })
}

test "a wrong shares_with is refused with its line" with scenarios {
  (row, message) = each(
    ("reach,Beck,,Alder,5,left,3,,D17,", "shares_with has to be blank for a reach"),
    ("gauge,Staff,,Alder,5,,,,D17,", "shares_with has to be blank for a gauge"),
    ("town,Ely,,Alder,5,,,9,D17,", "storage_hm3 has to be blank for a town"),
    (
      "dam,Saddle,,Alder,31,,,900,D17,",
      "storage_hm3 has to be blank for a dam that has a shares_with",
    ),
    (
      "dam,Saddle,,Alder,31,,,0,D17,",
      "storage_hm3 has to be blank for a dam that has a shares_with",
    ),
  )
  expect_refusal("{dikes}\n{row}", "D17", "line 6: {message}")
}

test "shares_with has to name a dam, just as sheet would" with scenarios {
  name = each("Main", "Alder", "Ely", "Long Water")
  expect_refusal(
    "{dikes}\ndam,Saddle,,Alder,31,,,,{name},\ntown,Ely,,Alder,5,,,,,",
    "D17",
    "line 6: shares_with names \"{name}\", but there is no such dam. If it has an id, give that",
  )
}

test "shares_with can't name a dam that shares" with scenarios {
  name = each("North Dike", "Saddle")
  expect_refusal(
    "{dikes}\ndam,Saddle,,Alder,31,,,,{name},",
    "D17",
    "line 6: shares_with names \"{name}\", which itself shares. Give the dam with the storage",
  )
}

test "every command refuses a wrong shares_with on a town" with scenarios {
  has_people = "people has to be blank for a town that has a shares_with"
  is_missing = "but there is no such town. If it has an id, give that"
  is_sharing = "which itself shares. Give the town with the people"
  (row, message) = each(
    ("town,Marysville North,Feather,47,,,,Marysville,,,12800", has_people),
    ("town,Marysville North,Feather,47,,,,Marysville,,,0", has_people),
    ("town,Thermalito,Feather,105,,,,Oroville,,,", "shares_with names \"Oroville\", {is_missing}"),
    (
      "town,Marysville North,Feather,47,,,,Marysville West,,,",
      "shares_with names \"Marysville West\", {is_sharing}",
    ),
    ("town,Linda,Yuba,2,,,,Linda,,,", "shares_with names \"Linda\", {is_sharing}"),
    ("gauge,Staff,Yuba,2,,,,Marysville,,,", "shares_with has to be blank for a gauge"),
    ("reach,Bear,Feather,20,left,9,,Marysville,,,", "shares_with has to be blank for a reach"),
  )
  expect_refusal("{feather}\n{row}", "Oroville", "line 9: {message}")
}

// ---- A reservoir with several dams ----

test "a saddle dam's lake is its own, and counts once below either dam" with scenarios {
  (dam, storage, chain, reservoirs) = each(
    (
      "High",
      storage_words("0 reservoirs", 0, 40, 40),
      "Main|Alder|40|Low|Alder|60|Outlet|70",
      "None|0",
    ),
    ("Main", storage_words("1 reservoir", 40, 900, 940), "Low|Alder|20|Outlet|30", "High|Alder|40"),
    (
      "Saddle",
      storage_words("1 reservoir", 40, 900, 940),
      "Mill|Beck|8|Low|Alder|22|Outlet|32",
      "High|Alder|40",
    ),
    (
      "Mill",
      storage_words("2 reservoirs", 940, 2, 942),
      "Low|Alder|14|Outlet|24",
      "Main|Alder|900|High|Alder|40",
    ),
    (
      "Low",
      storage_words("3 reservoirs", 942, 5, 947),
      "Outlet|10",
      "Main|Alder|900|High|Alder|40|Mill|Beck|2",
    ),
  )
  with_tool(() => {
    write_file("list.csv", saddle)
    expect run_command("save list.csv out")
      == CommandResult { stdout: "saved the basin and 5 sheets\n" }

    shown = words(run_command("sheet list.csv {dam}").stdout)
    expect shown.contains(storage)
    expect shown.contains("from the dam|{chain}|Reservoirs upstream|hm³|{reservoirs}|")
  })
}

test "dams of one reservoir on one river aren't upstream of each other" with scenarios {
  with_tool(() => {
    write_file("list.csv", dikes)
    expect run_command("save list.csv out")
      == CommandResult { stdout: "saved the basin and 3 sheets\n" }
    for dam in ["d17", "north-dike", "south-dike"] {
      shown = saved_words("dam-{dam}")
      expect shown.contains(storage_words("0 reservoirs", 0, 900, 900))
      expect shown.contains("|North Dike|km 30.5 · shares with Main|")
    }
  })
}

test "a flood goes on below each dam of a reservoir that fails" with scenarios {
  expect_flood(
    two_ways,
    "High",
    """
      dam,Saddle,Beck,40,240,40,,fails
      dam,Main,Alder,40,240,40,,fails
      town,Nook,Beck,43,246,940,,
      dam,Mill,Beck,48,256,940,,fails
      town,Meet,Alder,54,276,942,4500,
      town,Holt,Alder,48,288,940,800,
      dam,Low,Alder,62,324,942,,holds
      """,
  )
}

test "a flood passes another dam of its own reservoir as it would a gauge" with scenarios {
  expect_flood(
    """
      kind,name,id,on,km,bank,length_km,storage_hm3,shares_with,min_per_km,spare_hm3,people
      reach,Alder,,,,,100,,,5,,
      reach,Beck,,Alder,20,left,15,,,,,
      dam,North Dike,,Alder,30.5,,,,D17,,,
      dam,Main,D17,Alder,30,,,1205,,,2000,
      dam,Saddle,,Beck,12,,,,D17,,,
      town,Nook,,Beck,9,,,,,,,60
      town,"Port, East",,Alder,0,,,,,,,0
      """,
    "'north dike'",
    """
      dam,Main (D17),Alder,0.5,2,1205,,
      town,"Port, East",Alder,30.5,152,1205,0,
      outlet,Outlet,Alder,30.5,152,1205,,
      """,
  )
}

test "a flood crosses a reservoir to a dam further up, and comes down again" with scenarios {
  expect_flood(
    flood_header + """
      reach,Alder,,,,100,,,2,,
      dam,Between,Alder,50,,,1,,,,
      dam,Top,Alder,70,,,,Main,,,
      dam,Weir,Alder,60,,,20,,,,
      town,Ford,Alder,40,,,,,,,300
      dam,Main,Alder,30,,,300,,,0.5,
      town,Port,Alder,5,,,,,,,1000
      """,
    "Between",
    """
      town,Ford,Alder,10,20,321,300,
      dam,Top,Alder,20,40,21,,fails
      dam,Main,Alder,20,40,21,,fails
      dam,Weir,Alder,30,60,301,,fails
      town,Port,Alder,45,90,321,1000,
      outlet,Outlet,Alder,50,100,321,,
      """,
  )
}

// ---- Printing a flood ----

test "a flood gathers the water of dams that fail, and stops at one that holds" with scenarios {
  expect_flood(
    flood_header + """
      reach,Alder,,,,100,,,6,,
      reach,Wren,Alder,60,left,30,,,3,,
      reach,Beck,Wren,20,right,10,,,,,
      dam,Tarn,Beck,9,,,7,,,,
      dam,High,Beck,5,,,40,,,,
      town,Ford,Wren,15,,,,,,,1200
      dam,Weir,Wren,10,,,2.5,,,,
      gauge,Bridge,Alder,55,,,,,,,
      town,Holt,Alder,50,,,,,,,
      dam,Main,Alder,30,,,900,,,42.5,
      town,Port,Alder,5,,,,,,,30000
      """,
    "High",
    """
      town,Ford,Wren,10,30,40,1200,
      dam,Weir,Wren,15,45,40,,fails
      gauge,Bridge,Alder,30,105,42.5,,
      town,Holt,Alder,35,135,42.5,,
      dam,Main,Alder,55,255,42.5,,holds
      """,
  )
}

test "a flood's cell is quoted only where CSV needs it" with scenarios {
  name = each(`"The ""Old"" Mill"`, "St. Mary's; a|b", "=1+1", "#1", "007", "Émosson")
  expect_flood(
    flood_header + "reach,A,,,,9,,,1,,\ndam,D,A,2,,,1,,,,\ntown,{name},A,1,,,,,,,",
    "D",
    "town,{name},A,1,1,1,,\noutlet,Outlet,A,2,2,1,,",
  )
}

// ---- A flood needs a pace ----

test "flood alone needs a pace on the outlet's reach" with scenarios {
  with_tool(() => {
    write_file(
      "list.csv",
      flood_header + """
        reach,Alder,,,,100,,,,,
        reach,Beck,Alder,20,left,15,,,2,,
        dam,High,Beck,5,,,40,,,,
        """,
    )

    expect run_command("flood list.csv High") == CommandResult {
      exit_code: 1,
      stderr: "dams: line 2: min_per_km is missing, and a flood needs it on the outlet's reach\n",
    }

    expect run_command("save list.csv out").exit_code == 0
  })
}

test "a sheet has no flood unless the outlet's reach has a pace" with scenarios {
  with_tool(() => {
    write_file("list.csv", two_ways.replace("100,,,6", "100,,,"))
    result = run_command("sheet list.csv High")
    expect result.exit_code == 0 and not result.stdout.contains("If this dam fails")
  })
}

// ---- The flood on a sheet ----

test "each sheet has its dam's flood, and the total of people" with scenarios {
  (dam, rows, people) = each(
    (
      "high",
      "Saddle|Beck|240|fails|Main|Alder|240|fails|Nook|Beck|246|no figure|Mill|Beck|256|fails|"
        + "Meet|Alder|276|4,500 people|Holt|Alder|288|800 people|Low|Alder|324|holds",
      "5,300|and 1 town with no figure",
    ),
    ("main", "Holt|Alder|48|800 people|Meet|Alder|72|4,500 people|Low|Alder|120|holds", "5,300"),
    (
      "saddle",
      "Nook|Beck|6|no figure|Mill|Beck|16|fails|Meet|Alder|36|4,500 people|Low|Alder|84|holds",
      "4,500|and 1 town with no figure",
    ),
    ("mill", "Meet|Alder|20|4,500 people|Low|Alder|68|holds", "4,500"),
    ("low", "Port|Alder|30|30,000 people|Outlet|60", "30,000"),
  )
  with_tool(() => {
    write_file("list.csv", two_ways)
    expect run_command("save list.csv out")
      == CommandResult { stdout: "saved the basin and 5 sheets\n" }

    shown = saved_words("dam-{dam}")
    expect shown.contains("|If this dam fails|minutes|{rows}|Total people|{people}|")
    expect shown.contains("with no figure") == people.contains("with no figure")
  })
}

test "the largest towns that can be listed add up exactly" with scenarios {
  with_tool(() => {
    most = "{Int.max_value()}"
    write_file("list.csv", two_ways.replace("4500", most).replace(",800", ",{most}"))
    expect words(run_command("sheet list.csv Main").stdout)
      .contains("|Total people|18,446,744,073,709,551,614|")
  })
}

test "what's flooded isn't faded, and the chain and totals stay as they are" with scenarios {
  with_tool(() => {
    write_file("list.csv", two_ways)
    write_file("no_pace.csv", two_ways.replace("100,,,6", "100,,,"))
    with_flood = run_command("sheet list.csv High").stdout
    without = run_command("sheet no_pace.csv High").stdout

    expect without.count("opacity") == 3 and with_flood.count("opacity") == 0
    expect words(without).starts_with(words(with_flood).cut_text("If this dam fails").0)
    expect words(with_flood).contains("|Low|Alder|60|Port|Alder|65|Outlet|70|")

    // Main's own flood doesn't leave by Saddle, so Nook and Mill are still faded.
    expect run_command("sheet list.csv Main").stdout.count("opacity") == 2
  })
}

const caution = "The flood is a rough screening, and no hydraulic study. "
  + "A dam shown as holding may still fail, and other places may be flooded."

test "a sheet says that its flood is a rough screening" with scenarios {
  (list, dam) = each((two_ways, "high"), (levees, "oroville"), (levees, "englebright"))
  with_tool(() => {
    write_file("list.csv", list)
    _ = run_command("save list.csv out")
    expect saved_words("dam-{dam}").contains("|{caution}")
    expect not saved_words("basin").contains("screening")
  })
}

// ---- A town with several riverfronts ----

test "a town's further riverfront is on every picture, and in its own river's chain"
    with scenarios {
  with_tool(() => {
    write_file("list.csv", feather)
    expect run_command("save list.csv out")
      == CommandResult { stdout: "saved the basin and 2 sheets\n" }
    for name in ["basin", "dam-oroville", "dam-englebright"] {
      expect saved_words(name).contains("|Marysville West|km 45 · shares with Marysville|")
    }

    expect saved_words("dam-oroville")
      .contains("from the dam|{west}|Feather|70|Nicolaus|Feather|100|Outlet|115|")
    expect saved_words("dam-englebright")
      .contains("from the dam|Marysville|Yuba|37|Nicolaus|Feather|67|Outlet|82|")
  })
}

test "no water crosses between a town's riverfronts" with scenarios {
  with_tool(() => {
    write_file("list.csv", "{feather}\ndam,Weir,Yuba,0.5,,,3,,,,")
    expect words(run_command("sheet list.csv Weir").stdout)
      .contains(storage_words("1 reservoir", 86, 3, 89))
    expect not run_command("flood list.csv Oroville").stdout.contains("Yuba")
    expect not run_command("flood list.csv Englebright").stdout.contains("West")
  })
}

test "a flood shows a town's people on whichever riverfront it reaches" with scenarios {
  (dam, rows) = each(
    (
      "Oroville",
      """
        town,"Marysville West, part of Marysville",Feather,70,630,4364,12800,
        town,Nicolaus,Feather,100,900,4364,200,
        outlet,Outlet,Feather,115,1035,4364,,
        """,
    ),
    (
      "Englebright",
      """
        town,Marysville,Yuba,37,185,86,12800,
        town,Nicolaus,Feather,67,451,86,200,
        outlet,Outlet,Feather,82,586,86,,
        """,
    ),
  )
  expect_flood(feather, dam, rows)
}

test "a riverfront may come before its town, and has no figure if that has none" with scenarios {
  expect_flood(
    """
      kind,name,id,on,km,bank,length_km,storage_hm3,shares_with,min_per_km,spare_hm3,people
      reach,Alder,,,,,100,,,2,,
      reach,Beck,,Alder,20,left,15,,,,,
      town,Holt,H2,Alder,22.5,,,,holt,,,
      town,Nook,N2,Alder,21,,,,n1,,,
      dam,Holt,,Alder,30,,,900,,,,
      town,Holt,,Beck,1,,,,,,,800
      town,Nook,N1,Beck,2,,,,,,,
      """,
    "Holt",
    """
      town,"Holt (H2), part of Holt",Alder,7.5,15,900,800,
      town,"Nook (N2), part of Nook (N1)",Alder,9,18,900,,
      outlet,Outlet,Alder,30,60,900,,
      """,
  )
}

test "a flood names the town that a riverfront is part of" with scenarios {
  expect_flood(
    levees,
    "Oroville",
    """
      town,"West Levee, part of Marysville",Feather,70,630,4364,12800,
      town,"South Levee, part of Marysville",Feather,72,648,4364,12800,
      town,Nicolaus,Feather,100,900,4364,200,
      outlet,Outlet,Feather,115,1035,4364,,
      """,
  )
}

test "a sheet's tables name a riverfront's town, and say that it's counted once" with scenarios {
  (dam, chain, rows) = each(
    (
      "oroville",
      "West Levee, part of Marysville|Feather|70|South Levee, part of Marysville|Feather|72",
      "West Levee, part of Marysville|Feather|630|12,800 people|"
        + "South Levee, part of Marysville|Feather|648|12,800 people|"
        + "Nicolaus|Feather|900|200 people|Outlet|1,035",
    ),
    (
      "englebright",
      "Marysville|Yuba|37|South Levee, part of Marysville|Feather|39",
      "Marysville|Yuba|185|12,800 people|"
        + "South Levee, part of Marysville|Feather|199|12,800 people|"
        + "Nicolaus|Feather|451|200 people|Outlet|586",
    ),
  )
  with_tool(() => {
    write_file("list.csv", levees)
    expect run_command("save list.csv out")
      == CommandResult { stdout: "saved the basin and 2 sheets\n" }

    shown = saved_words("dam-{dam}")
    expect shown.contains("from the dam|{chain}|Nicolaus|")
    expect shown.contains("|minutes|{rows}|Total people|13,000|each town counted once|")
    expect shown.contains("|West Levee|km 45 · shares with Marysville|")
    expect not saved_words("basin").contains("part of")
  })
}

test "a sheet's total takes in a town's people from either riverfront" with scenarios {
  (dam, rows) = each(
    ("oroville", "{west}|Feather|630|12,800 people|Nicolaus|Feather|900|200 people|Outlet|1,035"),
    ("englebright", "Marysville|Yuba|185|12,800 people|Nicolaus|Feather|451|200 people|Outlet|586"),
  )
  with_tool(() => {
    write_file("list.csv", feather)
    _ = run_command("save list.csv out")
    shown = saved_words("dam-{dam}")
    expect shown.contains("|If this dam fails|minutes|{rows}|Total people|13,000|")
    expect not shown.contains("no figure") and not shown.contains("counted once")
  })
}

test "a town that's flooded on two riverfronts is shown on both, and counts once" with scenarios {
  // Oroville's flood misses the row that has the people, and Englebright's reaches it.
  (dam, first) = each(("Oroville", "|{west}|Feather|630"), ("Englebright", "|Marysville|Yuba|185"))
  (people, note, total) =
    each(("12800", "12,800 people", "13,000"), ("", "no figure", "200|and 1 town with no figure"))
  with_tool(() => {
    write_file(
      "list.csv",
      "{feather.replace("12800", people)}\ntown,Quay,Feather,43,,,,Marysville,,,",
    )
    shown = words(run_command("sheet list.csv {dam}").stdout)
    expect shown.contains("{first}|{note}|Quay, part of Marysville|")
      and shown.count("|{note}|") == 2
    expect shown.contains("|Total people|{total}|each town counted once|")

    rows = csv.rows(run_command("flood list.csv {dam}").stdout, ',')
    expect rows.filter(row => row[0] == "town").map(row => copy row[6]) == [people, people, "200"]
  })
}

test "the basin's heading counts a town once" with scenarios {
  with_tool(() => {
    write_file("list.csv", "{feather}\ndam,Dike,Feather,114,,,,Oroville,,,")
    expect words(run_command("basin list.csv").stdout).contains("|3 dams · 0 gauges · 2 towns · ")
  })
}
