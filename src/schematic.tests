import ./helpers { Model, basin_of }
import ./listing { Listing, Reach }

// The reaches keep their ids.
fn with_one_name(basin: Basin) -> Basin {
  reaches = basin.reaches.map(reach => Reach { ..reach, has_id: true, name: "Alder" })
  Basin(Listing { reaches, features: basin.features })
}

test "a bare reach isn't counted as left out when the next one up has its name" {
  basin = basin_of("reach,A,,,,10,\nreach,B,A,,head,10,\ndam,D,B,5,,,2")
  expect Schematic(with_one_name(basin), keeps_empty: false).omitted_reach_count == 0
}

test "just the empty side streams are left out, and they're counted" (seed: u64, all: Bool) {
  model = Model.random(seed)
  drawing = Schematic(model.basin(), all)
  var omitted = 0
  for reach in 0..model.reaches.size {
    is_named = drawing.layout.labels.any(((label, _)) => label.lines[0].text == "R{reach}")
    expect is_named == (all or model.is_drawn(reach))
    if not is_named { omitted += 1 }
  }

  expect drawing.omitted_reach_count == omitted
  expect Schematic(with_one_name(drawing.basin), all).omitted_reach_count == omitted
}

test "a name that's as tall as it's wide reads up an upright stream, like any other" {
  drawing = Schematic(basin_of("reach,{each("Alder", "Po")},,,,10,"), keeps_empty: false)
  picture = drawing.draw([:ordinary, :ordinary], none).xml()
  expect picture.contains("rotate(270)'><g font-style='italic'>")
}
