import ./helpers { basin_of }

// Writes a stream going upstream, as in "A: Town left(B: Dam)".
fn outline(basin: Basin, stream: Stream) -> Text {
  var words = List<Text>()
  for stretch in stream.stretches(basin) {
    if stretch.name is some(name) { words.push("{name}:") }
    for step in stretch.steps {
      if basin.feature_at(step.place) is some(feature) { words.push(feature.name) }
      if step.branch is some(branch) {
        words.push("{branch.bank.name}({outline(basin, branch.stream)})")
      }
    }
  }

  words.join(" ")
}

fn straightened(rows: Str, keeps_empty: Bool = false) -> Text {
  basin = basin_of("reach,A,,,,10,\n{rows}")
  outline(basin, straighten(basin, keeps_empty))
}

test "a smaller tributary turns off on its own bank, and so does an equal one" {
  length = each(1, 4)
  bank = each("left", "right")
  expect straightened("reach,B,A,6,{bank},{length},\ntown,T,B,1,,,") == "A: {bank}(B: T)"
}

test "a larger tributary takes the main stem, and the upper river enters from the other bank" {
  expect straightened("reach,B,A,6,left,4.001,\ntown,T,B,1,,,") == "A: right(A:) B: T"
}

test "size counts every stream above, even those that are left out" {
  expect straightened("reach,B,A,6,right,3,\nreach,C,B,1,left,2,") == "A: left(A:) B:"
}

test "a stream is left out only if there's nothing on it or above it" {
  rows = "reach,B,A,1,left,3,\nreach,C,B,1,right,1,\ngauge,G,C,1,,,\nreach,E,A,2,left,1,"
  expect straightened(rows) == "A: left(B: right(C: G))"
  expect straightened(rows, keeps_empty: true) == "A: left(B: right(C: G)) left(E:)"
}

test "two forks that meet at a head leave no stub of the river that they make" {
  (first, second) = each((0, 1), (1, 0))
  forks: [Str; 2] = ["reach,North,A,10,left,5,", "reach,South,A,10,right,3,"]
  expect straightened("{forks[first]}\n{forks[second]}", true) == "A: right(South:) North:"
}

test "forks of any sizes are refused if they share a bank, and else keep their own" {
  banks = List.filled_by(each(1, 2, 3), _ => each(Bank.all))
  var rows = ""
  for number, bank in banks {
    rows += "reach,{bank}{number},A,10,{bank},{each(1, 2, 4)},\n"
  }

  has_twins = Set.of(banks).size < banks.size
  drawn = straightened(rows, keeps_empty: true) catch _ {
    expect has_twins
    return
  }

  expect not drawn.contains("right(left") and not drawn.contains("left(right")
  expect not has_twins
}

test "two tributaries on one bank, below a head reach, are both on that side of it" {
  rows =
    "reach,Big,A,10,left,20,\nreach,Small,A,10,left,10,\ndam,One,Big,5,,,1\ndam,Two,Small,5,,,2"
  expect straightened("reach,Upper,A,,head,40,\n{rows}")
    == "A: left(Big: One) left(Small: Two) Upper:"
  expect straightened("reach,Upper,A,,head,5,\n{rows}")
    == "A: right(right(Upper:) Small: Two) Big: One"
}

test "a stream runs on through the head of a reach" {
  expect straightened("reach,B,A,,head,2,\ndam,D,B,0,,,1\ntown,T,A,10,,,") == "A: T B: D"
}

test "tributaries at a join enter in the order of their rows, whichever reach they name" {
  rows = "reach,B,A,,head,9,\nreach,First,B,0,left,1,\nreach,Second,A,10,left,1,"
  expect straightened(rows, keeps_empty: true) == "A: B: left(First:) left(Second:)"
}

test "adjoining reaches are one river if their names differ only in case" {
  basin = Basin(listing.parse("""
    kind,id,name,on,bank,length_km
    reach,1,ALDER,,,10
    reach,2,Alder,1,head,10
    """))

  expect outline(basin, straighten(basin, keeps_empty: false)) == "Alder:"
}
