import csv
import random
import unicode
import ./basin { Basin }
import ./listing

pub const plain_header = "kind,name,on,km,bank,length_km,storage_hm3\n"

pub fn basin_of(rows: Str) -> Basin { Basin(listing.parse(plain_header + rows)) }

pub const rivers = """
  kind,name,on,km,bank,length_km,storage_hm3
  reach,Alder,,,,80,
  reach,Wren,Alder,30,left,9,
  reach,Dry Gill,Alder,35,right,2,
  town,Ely & <Soham>,Alder,5,,,
  dam,Low,Alder,20,,,100
  dam,High,Wren,4,,,2.5
  """

pub const flood_header =
  "kind,name,on,km,bank,length_km,storage_hm3,shares_with,min_per_km,spare_hm3,people\n"

pub fn flood_basin_of(rows: Str) -> Basin { Basin(listing.parse(flood_header + rows)) }

// A made-up river system, which answers questions from its rows alone. Reach n is called "Rn", and
// a feature's name begins with its number. Lengths are small, so there are many ties.
pub data Model { reaches: List<ModelReach>, features: List<ModelFeature> }
pub data ModelReach { on: Int, km: Int, bank: Text, length: Int, pace: Int? = none }

pub data ModelFeature {
  name: Text,
  kind: Text,
  on: Int,
  km: Int,
  storage: Int,
  shares_with: Int? = none,
  spare: Int = 0,
  people: Int? = none,
}

const kinds: List<Text> = ["town", "gauge", "dam"]

pub fn Model.random(seed: u64) -> Model {
  var rng = random.new(seed)
  var reaches: List<ModelReach> = [ModelReach { on: -1, km: 0, bank: "", length: 1 + rng.below(9) }]
  for _ in 0..rng.below(14) {
    on = rng.below(reaches.size)
    top = reaches[on].length
    is_head =
      rng.below(5) == 0 and not reaches.any(other => other.on == on and other.bank == "head")
    bank = if is_head { "head" } else if rng.below(2) == 0 { "left" } else { "right" }
    km = if is_head { top } else { rng.below(top + 1) }
    at_top = reaches.filter(other => other.on == on and other.km == top).map(it => copy it.bank)
    if km == top and at_top.has(bank) and not at_top.has("head") { continue }

    reaches.push(ModelReach { on, km, bank, length: 1 + rng.below(6) })
  }

  var features = List<ModelFeature>()
  for _ in 0..rng.below(16) {
    on = rng.below(reaches.size)
    km = rng.below(reaches[on].length + 1)
    kind = kinds[rng.below(3)]
    dams = features.filter(other => other.kind == "dam")
    if dams.any(dam => site(reaches, dam.on, dam.km) == site(reaches, on, km)) { continue }

    name = "{features.size}{" Mill".repeat(rng.below(8))}"
    storage = if kind == "dam" { rng.below(1000) } else { 0 }
    features.push(ModelFeature { name, kind, on, km, storage })
  }

  // Some dams give up their storage, and share another's.
  for number in 0..features.size {
    main = rng.below(features.size)
    can_share = [number, main].all(row => {
      features[row].kind == "dam" and features[row].shares_with is none
    })

    if can_share and main != number and not features.any(other => other.shares_with == number) {
      features[number].shares_with = main
      features[number].storage = 0
    }
  }

  Model { reaches, features }
}

// This has more dams, more of which share, and towns with several riverfronts. Amounts are small,
// so reservoirs are often just filled.
pub fn Model.random_with_floods(seed: u64) -> Model {
  var model = Model.random(seed), rng = random.new(~seed)
  for number, edit reach in model.reaches {
    if number == 0 or rng.below(2) == 0 { reach.pace = 1 + rng.below(4) }
  }

  for _ in 0..rng.below(16) {
    on = rng.below(model.reaches.size)
    km = rng.below(model.reaches[on].length + 1)
    spot = site(model.reaches, on, km)
    if model.features.any(
      dam => dam.kind == "dam" and site(model.reaches, dam.on, dam.km) == spot
    ) {
      continue
    }

    var dam = ModelFeature { name: "{model.features.size}", kind: "dam", on, km, storage: 0 }
    other = rng.below(model.features.size + 1)
    if model.features.get(other)?.kind == "dam" { dam.shares_with = model.reservoir(other) }
    model.features.push(dam)
  }

  for edit dam in model.features {
    if dam.kind != "dam" or dam.shares_with is not none { continue }
    dam.storage = rng.below(9)
    dam.spare = rng.below(3) * rng.below(9)
  }

  for edit town in model.features {
    if town.kind == "town" and rng.below(3) > 0 { town.people = rng.below(1000) }
  }

  model.add_riverfronts(edit rng)
  model
}

pub fn Model.add_riverfronts(edit self, edit rng: random.Rng) {
  for town in 0..@features.size {
    if @features[town].kind != "town" or @features[town].shares_with is not none { continue }
    for _ in 0..rng.below(3) {
      on = rng.below(@reaches.size)
      km = rng.below(@reaches[on].length + 1)
      name: Text = "{@features.size}"
      @features.push(ModelFeature { name, kind: "town", on, km, storage: 0, shares_with: town })
    }
  }
}

// Km 0 of a head reach is another name for the top of the reach below.
fn site(reaches: [ModelReach], on: Int, km: Int) -> (Int, Int) {
  if km == 0 and reaches[on].bank == "head" { (reaches[on].on, reaches[on].km) } else { (on, km) }
}

fn Model.entry(self, reach: Int) -> (Int, Int) {
  site(@reaches, @reaches[reach].on, @reaches[reach].km)
}

// Cuts each reach into head reaches, at about two thirds of its kms.
pub fn Model.cut_rivers(edit self, edit rng: random.Rng) {
  for reach in 0..@reaches.size {
    for km in reverse 1..@reaches[reach].length {
      if rng.below(3) > 0 { @cut(reach, km, edit rng) }
    }
  }
}

// Makes a reach's upper part into a head reach. What's at the cut may be listed on either.
fn Model.cut(edit self, reach: Int, km: Int, edit rng: random.Rng) {
  upper = @reaches.size
  for edit other in @reaches {
    if other.on == reach and other.km >= km + rng.below(2) {
      other.on = upper
      other.km -= km
    }
  }

  for edit feature in @features {
    if feature.on == reach and feature.km >= km + rng.below(2) {
      feature.on = upper
      feature.km -= km
    }
  }

  @reaches.push(ModelReach { on: reach, km, bank: "head", length: @reaches[reach].length - km })
  @reaches[reach].length = km
}

pub fn Model.basin(self) -> Basin {
  var rows = ""
  paces = @reaches.map(reach => reach.pace.map(pace => "{pace}") else "")
  rows += "reach,R0,,,,{@reaches[0].length},,,{paces[0]},,\n"
  for number in 1..@reaches.size {
    reach = @reaches[number]
    km = if reach.bank == "head" { "" } else { "{reach.km}" }
    rows += "reach,R{number},R{reach.on},{km},{reach.bank},{reach.length},,,{paces[number]},,\n"
  }

  for feature in @features {
    main = feature.shares_with.map(number => copy @features[number].name) else ""
    storage = if feature.kind == "dam" and main == "" { "{feature.storage}" } else { "" }
    spare = if feature.spare > 0 { "{feature.spare}" } else { "" }
    people = feature.people.map(count => "{count}") else ""
    rows += "{feature.kind},{feature.name},R{feature.on},{feature.km},,,"
    rows += "{storage},{main},,{spare},{people}\n"
  }

  flood_basin_of(rows)
}

// A reservoir goes by the dam whose row has its storage.
pub fn Model.reservoir(self, dam: Int) -> Int { @features[dam].shares_with else dam }

// The other reservoirs whose water comes to a dam's, by way of any dams of theirs or of its own.
pub fn Model.reservoirs_above(self, dam: Int) -> List<Int> {
  var found: List<Int> = [@reservoir(dam)], done = 0
  while done < found.size {
    for lower in 0..@features.size {
      if @reservoir(lower) != found[done] { continue }
      for upper, feature in @features {
        if feature.kind == "dam" and @distance(upper, lower) is not none {
          found.push_unique(@reservoir(upper))
        }
      }
    }

    done += 1
  }

  copy found[1..]
}

// How many km water flows from one feature to another, or none if it never gets there.
pub fn Model.distance(self, upper: Int, lower: Int) -> Int? {
  (from, to) = (@features[upper], @features[lower])
  (to_reach, to_km) = site(@reaches, to.on, to.km)
  var (reach, km) = site(@reaches, from.on, from.km)
  if reach == to_reach {
    is_above = (km, rank(from.kind), upper) > (to_km, rank(to.kind), lower)
    return if is_above { km - to_km } else { none }
  }

  var traveled = 0
  while reach != to_reach {
    if reach == 0 { return none }
    traveled += km
    (reach, km) = @entry(reach)
  }

  if km >= to_km { traveled + km - to_km } else { none }
}

// The km of river in a reach and all that flows into it.
pub fn Model.size(self, reach: Int) -> Int {
  var size = @reaches[reach].length
  for number in 1..@reaches.size {
    if @entry(number).0 == reach { size += @size(number) }
  }

  size
}

// The same for the river that a tributary enters, above their confluence.
pub fn Model.river_size_above(self, tributary: Int) -> Int {
  (on, km) = @entry(tributary)
  var size = @reaches[on].length - km
  for number in 1..@reaches.size {
    (other_on, other_km) = @entry(number)
    is_higher = @reaches[number].bank == "head" or (other_km, number) > (km, tributary)
    if other_on == on and is_higher { size += @size(number) }
  }

  size
}

fn Model.is_empty(self, reach: Int) -> Bool {
  for number, other in @reaches {
    if other.on == reach and not @is_empty(number) { return false }
  }

  not @features.any(feature => feature.on == reach)
}

// An empty reach is drawn only if a stream runs straight on into it.
pub fn Model.is_drawn(self, reach: Int) -> Bool {
  if reach == 0 or not @is_empty(reach) { return true }
  is_straight = @reaches[reach].bank == "head" or @size(reach) > @river_size_above(reach)
  is_straight and @is_drawn(@reaches[reach].on)
}

fn rank(kind: Str) -> Int {
  kinds.find_where(each => each == kind) else panic("not a kind")
}

pub fn place_of(basin: Basin, feature: Int) -> Int {
  basin.places.find_where(place => place.role == :feature(feature)) else panic("it has no place")
}

// The first line that begins inside a quoted cell, after an odd number of quotes, and looks like a
// row.
pub fn line_like_row(text: Str, separator: Str) -> Int? {
  headings = csv.rows(text, csv.Separator(separator[0]))[0]
  kind_at = headings.find("kind") else panic("there is a kind")
  var quotes = 0
  for index, line in text.lines() {
    cells = line.split_text(separator)
    if quotes % 2 == 1 and cells.size >= headings.size {
      word = unicode.trim(cells[kind_at]).lower_ascii()
      if ["reach", "dam", "gauge", "town"].any(kind => kind == word) { return index + 1 }
    }

    quotes += line.count(`"`)
  }

  none
}
