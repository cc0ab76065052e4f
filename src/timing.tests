import ./helpers { flood_basin_of, place_of }

test "a blank pace is that of the reach that it flows into, wherever that's listed" {
  basin = flood_basin_of("""
    reach,Gill,Beck,1,left,2,,,,,
    reach,Beck,Wren,,head,10,,,,,
    reach,Drain,Alder,0,right,1,,,,,
    reach,Wren,Alder,60,left,30,,,3,,
    reach,Alder,,,,100,,,6,,
    """)
  expect paces(basin) == [3, 3, 6, 3, 6]
}

expect paces(flood_basin_of("reach,B,A,1,left,2,,,3,,\nreach,A,,,,9,,,,,")) is none

test "at a join, a blank pace goes by the row's own reach, whatever else is there" {
  (site, pace) = each(("Lower,50", Pace(6)), ("Upper,0", Pace(2)))
  other = each("", "town,Ford,Upper,0,,,,,,,", "town,Ford,Lower,50,,,,,,,")
  basin = flood_basin_of("""
    reach,Lower,,,,50,,,6,,
    reach,Upper,Lower,,head,20,,,2,,
    reach,Beck,{site},left,8,,,,,
    {other}
    """)
  expect paces(basin) == [6, 2, pace]
}

// When a flood from the first feature gets to the last.
fn arrival_at_last(rows: Str) -> Text {
  basin = flood_basin_of(rows)
  by_reach = paces(basin) else panic("the outlet's reach has a pace")
  found = arrivals(basin, by_reach, Spill(basin, place_of(basin, 0)))
  arrival = found[place_of(basin, basin.features.size - 1)] else return "never"
  "{arrival.whole_minutes()} min, {amounts.written(arrival.distance)} km"
}

test "a place's time and km are by the quickest way, or the shortest of those that tie" {
  (pace, km, spare, expected) = each(
    ("4.999", 12, 0, "299 min, 52 km"),
    ("5", 12, 0, "300 min, 50 km"),
    ("12", 5, 0, "300 min, 45 km"),
    ("12.001", 5, 0, "300 min, 50 km"),
    ("5", 12, 40, "never"),
  )
  expect arrival_at_last("""
    reach,Alder,,,,100,,,6,,
    reach,Beck,Alder,20,left,15,,,{pace},,
    dam,High,Alder,70,,,40,,,,
    dam,Main,Alder,30,,,900,,,{spare},
    dam,Saddle,Beck,{km},,,,Main,,,
    town,Meet,Alder,20,,,,,,,
    """)
    == expected
}

test "the slowest flood down the longest river is timed exactly" {
  expect arrival_at_last("reach,A,,,,9e15,,,9e15,,\ndam,D,A,9e15,,,1,,,,\ntown,T,A,0.001,,,,,,,")
    == "80999999999999999991000000000000 min, 8,999,999,999,999,999.999 km"
}
