// 0 ← 1 ← 2 ← 4, and 1 ← 3.
fn forked() -> Drainage {
  var drainage = Drainage()
  _ = drainage.add(none)
  for below in [0, 1, 1, 2] { _ = drainage.add(below) }
  drainage
}

test "a path leads to the outlet and passes the other arm by" {
  expect forked().path_from(4) == [4, 2, 1, 0]
  expect forked().path_from(0) == [0]
}

test "totals count both arms once" {
  expect forked().totals([1, 10, 100, 1000, 10_000]) == [11_111, 11_110, 10_100, 1000, 10_000]
}
