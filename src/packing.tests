fn bare_stream(length: Int) -> Figure {
  var strip = Strip()
  strip.extend_to(length, place: 0)
  strip.finish()
}

test "labels take turns on the two banks" {
  var strip = Strip()
  starts = [0, 1, 2].map(label => strip.add_label(label, 100, 20, 30, :left))
  expect starts == [30, 30, 144]
  expect strip.plots.map(plot => plot.rect.top) == [15, -35, 15]
}

test "a tributary on the left bank of a stream that flows left is down the page" {
  var strip = Strip()
  expect strip.add_tributary(bare_stream(50), :left, 40) == 44
  expect strip.add_tributary(bare_stream(50), :right, 45) == 45
  expect strip.links.map(link => link.upper) == [Point { x: 44, y: 50 }, Point { x: 45, y: -50 }]
}

test "a short tributary nests inside a long one's branch, and a long one goes round it" {
  var long = Strip()
  long.extend_to(long.add_tributary(bare_stream(300), :right, 200), place: 0)

  var strip = Strip()
  expect strip.add_tributary(long.finish(), :left, 40) == 44
  expect strip.add_tributary(bare_stream(100), :left, 40) == 88
  expect strip.add_tributary(bare_stream(250), :left, 88) == 388
}

test "a branch that points downstream keeps clear of the river below" {
  var long = Strip()
  long.extend_to(long.add_tributary(bare_stream(300), :left, 200), place: 0)

  var strip = Strip()
  expect strip.add_tributary(long.finish(), :left, 40) == 344
}
