import ./helpers { flood_basin_of, place_of }

// The water at each feature but the first, which is the dam that fails.
fn waters(rows: Str) -> Text {
  basin = flood_basin_of("reach,A,,,,100,,,,,\nreach,B,A,20,left,15,,,,,\n{rows}")
  spill = Spill(basin, place_of(basin, 0))
  var found = List<Text>()
  for number in 1..basin.features.size {
    place = place_of(basin, number)
    outcome = if spill.holds(basin, place) { " holds" } else { "" }
    found.push(
      "{basin.features[number].name} {amounts.written(spill.water(basin, place))}{outcome}"
    )
  }

  found.join(", ")
}

test "a reservoir holds just as much as its spare room" {
  (spare, expected) = each(("7", "Low 7 holds, Port 0"), ("6.999999", "Low 7, Port 97"))
  expect waters("dam,High,A,70,,,7,,,,\ndam,Low,A,50,,,90,,,{spare},\ntown,Port,A,5,,,,,,,")
    == expected
}

test "all of a reservoir's water goes on below each dam, and counts once where they meet" {
  expect waters("""
    dam,High,A,70,,,1,,,,
    dam,Main,A,30,,,20,,,,
    dam,Saddle,B,12,,,,Main,,,
    dam,Mill,B,4,,,300,,,,
    town,Holt,A,22,,,,,,,
    dam,Low,A,10,,,5,,,321,
    """)
    == "Main 1, Saddle 1, Mill 21, Holt 21, Low 321 holds"
}

test "a reservoir is filled by all of its dams together" {
  (spare, expected) =
    each(("15", "Low 15 holds, Dike 15 holds, Port 0"), ("14", "Low 15, Dike 15, Port 31"))
  expect waters("""
    dam,High,A,70,,,1,,,,
    dam,Main,A,60,,,2,,,,
    dam,Saddle,B,12,,,,Main,,,
    dam,Weir,A,50,,,4,,,,
    dam,Mill,B,8,,,8,,,,
    dam,Low,A,40,,,16,,,{spare},
    dam,Dike,B,4,,,,Low,,,
    town,Port,A,5,,,,,,,
    """)
    == "Main 1, Saddle 1, Weir 3, Mill 3, {expected}"
}

test "the named dam's reservoir releases nothing by its other dams, and they stop nothing" {
  expect waters("""
    dam,Dike,A,31,,,,Main,,,
    dam,Main,A,30,,,900,,,2000,
    dam,Saddle,B,12,,,,Main,,,
    town,Nook,B,9,,,,,,,
    town,Port,A,5,,,,,,,
    """)
    == "Main 900, Saddle 0, Nook 0, Port 900"
}

test "water that comes round again counts once, and can't be what sets itself free" {
  (spare, expected) = each(
    ("0", "Top 21, Weir 301, Ford 321, Main 21, Port 321"),
    ("1", "Top 1 holds, Weir 0 holds, Ford 1, Main 1 holds, Port 0"),
  )
  expect waters("""
    dam,Between,A,50,,,1,,,,
    dam,Top,A,70,,,,Main,,,
    dam,Weir,A,60,,,20,,,,
    town,Ford,A,40,,,,,,,
    dam,Main,A,30,,,300,,,{spare},
    town,Port,A,5,,,,,,,
    """)
    == expected
}
