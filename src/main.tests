// These run the real main on a simulated machine.
import server/scenarios { CommandResult, run_command, write_file }

const rivers = """
  kind,name,on,km,bank,length_km,storage_hm3
  reach,Alder,,,,80,
  reach,Wren,Alder,30,left,9,
  reach,Dry Gill,Alder,35,right,2,
  town,Ely & <Soham>,Alder,5,,,
  dam,Low,Alder,20,,,100
  dam,High,Wren,4,,,2.5
  """

fn with_tool(scene: fn()) {
  scenarios.run(main, autostart: false, files: [("rivers.csv", rivers)], scene)
}

test "basin prints the schematic, with names escaped" with scenarios {
  with_tool(() => {
    result = run_command("basin rivers.csv")
    expect result.exit_code == 0 and result.stdout.starts_with("<svg ")
    expect result.stdout.contains(">2 dams · 0 gauges · 1 town · 102.5 hm³ of storage<")
    expect result.stdout.contains(">Ely &amp; &lt;Soham&gt;<")
  })
}

test "an empty stream is counted in a footnote, or drawn on request" with scenarios {
  with_tool(() => {
    usual = run_command("basin rivers.csv").stdout
    expect not usual.contains("Dry Gill") and usual.contains("on or above: 1 reach.")

    full = run_command("basin rivers.csv --all-streams").stdout
    expect full.contains(">Dry Gill<") and not full.contains("Left out")
  })
}

test "a mistake in the list exits with 1, and a missing file with 2" with scenarios {
  with_tool(() => {
    write_file("bad.csv", "{rivers}\ntown,Far,Nile,1,,,")
    expect run_command("basin bad.csv")
      == CommandResult { exit_code: 1, stderr: "dams: line 8: there is no reach \"Nile\"\n" }
    expect run_command("basin x")
      == CommandResult { exit_code: 2, stderr: "dams: \"x\": no such file or folder\n" }
  })
}
