import ./helpers { basin_of }

test "a catchment has only what lies above its place" {
  // The places are A's mouth, the confluence, D, A's head, and then B's mouth and head.
  basin = basin_of("reach,A,,,,9,\nreach,B,A,1,left,2,\ndam,D,A,5,,,1")
  expect of(basin, 2) == [false, false, true, true, false, false]
}
