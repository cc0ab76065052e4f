import ./helpers { basin_of, place_of }

// The features that water from the named one passes.
fn route(basin: Basin, name: Str) -> Text {
  for place in 0..basin.places.size {
    if basin.feature_at(place) is some(feature) and feature.name == name {
      path = basin.drainage.path_from(place)
      return path.filter_map(each => basin.feature_at(each).map(it => copy it.name)).join(" ")
    }
  }

  "not found"
}

test "rows may come in any order, and name a reach in any case" {
  basin = basin_of("""
    gauge,Top,upper,1,,,
    town,High,A,8,,,
    dam,Side,b,2,,,5
    reach,Upper,A,,head,3,
    reach,B,a,5,left,4,
    town,Low,A,1,,,
    reach,A,,,,10,
    """)

  expect route(basin, "Side") == "Side Low"
  expect route(basin, "Top") == "Top High Low"
  expect basin.places.sum(place => place.run) == 17
}

test "at one km, water passes the confluence, the dam, the gauge and then the town" {
  basin = basin_of("""
    reach,A,,,,10,
    reach,B,A,5,left,4,
    gauge,G,A,5,,,
    dam,D,A,5,,,1
    town,T,A,5,,,
    dam,Side,B,0,,,1
    """)

  expect route(basin, "Side") == "Side D G T"
}

fn complaint(rows: Str) -> Text {
  _ = basin_of(rows) catch problem { return "{problem.line}: {problem.message}" }
  "accepted"
}

test "rows that don't make one river system are refused" {
  (rows, message) = each(
    ("town,T,B,1,,,", `3: there is no reach "B"`),
    ("town,T,A,10.001,,,", `3: km 10.001 isn't on "A", which is 10 km long`),
    ("reach,B,A,11,left,1,", `3: km 11 isn't on "A", which is 10 km long`),
    ("reach,B,,,,1,", `3: "B" isn't on another reach, but "A" is the outlet`),
    (
      "reach,B,C,1,left,2,\nreach,C,B,,head,2,",
      `3: water from "B" goes round in a circle and never reaches the outlet`,
    ),
    (
      "reach,B,B,1,left,2,",
      `3: water from "B" goes round in a circle and never reaches the outlet`,
    ),
    (
      "reach,B,B,,head,2,\ntown,T,B,0,,,\ngauge,G,B,2,,,",
      `3: water from "B" goes round in a circle and never reaches the outlet`,
    ),
    (
      "reach,B,A,,head,2,\nreach,C,A,,head,2,",
      `4: line 3 already enters at the head of "A", so give this reach a km and a bank`,
    ),
    (
      "reach,a,A,1,left,2,",
      `3: line 2 already has a reach "a". If this is another, give it its own id`,
    ),
    (
      "dam,D,A,1,,,1\ndam,d,A,2,,,1",
      `4: line 3 already has a dam "d". If this is another, give it its own id`,
    ),
    ("dam,D,A,1,,,1\ndam,E,a,1.0,,,1", "4: line 3 already has a dam at this km of this reach"),
    ("dam,D,A,1,,,9e12\ndam,E,A,2,,,9e12", "4: the storage is too large to add up"),
    ("reach,B,A,1,left,9e15,\nreach,C,A,1,left,9e15,", "4: the lengths are too large to add up"),
  )
  expect complaint("reach,A,,,,10,\n{rows}") == message
}

expect complaint("") == "1: there is no outlet, a reach that isn't on another"

test "a second fork on one bank is refused, unless a head reach runs between the banks" {
  forks = """
    reach,Alder,,,,50,
    reach,Big,Alder,50,left,20,
    reach,Small,Alder,50,left,10,
    town,Ford,Small,5,,,
    """

  expect complaint(forks)
    == `4: line 3 already enters the very top of "Alder" from the left, `
      + "so give one of them head or right as its bank"
  expect complaint("{forks}\nreach,Upper,Alder,,head,40,") == "accepted"
}

test "a dam at the top of a reach and another at km 0 of its head reach are refused" {
  (first, second) = each(("Lower,50", "Upper,0"), ("Upper,0", "Lower,50"))
  rows = """
    reach,Lower,,,,50,
    reach,Upper,Lower,,head,20,
    dam,Top,{first},,,90
    dam,Top Dam,{second},,,90
    """

  expect complaint(rows) == "5: line 4 already has a dam at this join of two reaches"
}

// There are few words, so names and ids often clash.
type Word = ash | elm | fir | oak
data Naming { name: Word, id: Word? }

test "a row goes on the one reach that its on can mean, or is refused" (
  first: Naming,
  second: Naming,
  third: Naming,
  on: Word,
) {
  namings = [first, second, third]
  if Set.of(namings.map(naming => naming.id else naming.name)).size < namings.size { return }

  // The row comes before the reaches that it may be on, and spells its `on` in another case.
  row = each("town,X,,#,1,,,", "dam,X,,#,1,,,5", "reach,X,,#,1,left,3,", "reach,X,,#,,head,3,")
  var text = "kind,name,id,on,km,bank,length_km,storage_hm3\n"
  text += "{row.replace("#", on.name.upper_ascii())}\nreach,Main,,,,,9,\n"
  for naming in namings {
    text += "reach,{naming.name},{naming.id?.name else ""},Main,1,left,9,\n"
  }

  outcome = {
    basin = Basin(listing.parse(text))
    place = if basin.features.is_empty() { none } else { place_of(basin, 0) }
    reach = if place is some(at) { basin.places[at].reach } else { basin.receiver(0) }
    "on line {basin.reaches[reach].line}"
  } catch problem {
    "{problem.line}: {problem.message}"
  }

  called = "\"{on.name.upper_ascii()}\""
  if namings.find_where(naming => naming.id == on) is some(number) {
    expect outcome == "on line {4 + number}"
  } else if namings.count(naming => naming.name == on) > 1 {
    expect outcome == "2: several reaches are called {called}. Give each an id, and use it in on"
  } else if namings.find(Naming { name: on, id: none }) is some(number) {
    expect outcome == "on line {4 + number}"
  } else {
    expect outcome == "2: there is no reach {called}"
  }
}
