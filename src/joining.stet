// Gathers the places on each reach, and joins the reaches together, going up from the outlet.
part of basin

// The part of a basin that has been joined to its outlet.
data Network { places: List<Place>, drainage: Drainage, mouths: Map<Int, Int> }

fn join(rows: Listing, outlet_reach: Int, gathered: [List<Place>]) -> Network {
  proved require gathered.size == rows.reaches.size,
    rows.reaches.get(outlet_reach)?.outflow is some(:outlet)
  proved require every reach in 0..gathered.size {
    are_above_mouth(rows.reaches, rows.features, reach, gathered[reach])
  }

  proved require are_joins_gathered(rows, gathered), have_own_heads(rows.reaches)
  claim result.places.size > 0 and result.follows(rows) and result.has_all_gathered(gathered)
  claim every place in 0..result.places.size {
    is_entered(result.places, result.drainage.below, result.mouths, place)
  }

  var network = Network { places: [], drainage: Drainage(), mouths: Map() }
  network.add_reach(rows, outlet_reach, gathered[outlet_reach], none)

  // Each reach that's added brings more places to look at.
  var place = 0
  while place < network.places.size {
    invariant 0 <= place <= network.places.size and network.places.size > 0
    invariant network.follows(rows)
    invariant network.has_all_gathered(gathered)
    invariant network.has_only_gathered(gathered)
    invariant every done in 0..place {
      is_entered(network.places, network.drainage.below, network.mouths, done)
    }

    invariant every _, mouth in network.mouths {
      network.drainage.below.get(mouth) is some(entry) and entry < place
    }

    if network.places[place].role is :confluence(reach, _) | :head(some(reach)) {
      proof enters_once(rows, network, place, reach)
      proof joins_in_order(rows, network, gathered, reach)
      network.add_reach(rows, reach, gathered[reach], place)
    }

    place += 1
  }

  network
}

// Only the claims read `rows`.
fn Network.add_reach(edit self, rows: Listing, reach: Int, gathered: [Place], enters_at: Int?) {
  proved require @follows(rows), not @mouths.has(reach)
  proved require are_above_mouth(rows.reaches, rows.features, reach, gathered)
  proved require flows_into(rows.reaches, @places, reach, enters_at else -1)
  proved require are_joins_in_order(rows.reaches, rows.features, @places, gathered)
  proved require are_joins_in_order(rows.reaches, rows.features, gathered, @places)
  claim @follows(rows)
  claim @places.size == old @places.size + 1 + gathered.size
  claim every p in 0..old @places.size {
    @places[p] == (old @places)[p] and @drainage.below[p] == (old @drainage.below)[p]
  }

  claim every k, place in gathered { @places[old @places.size + 1 + k].role == place.role }
  claim every p in old @places.size..@places.size {
    @places[p].reach == reach and @places[p].is_among(gathered)
  }

  claim @drainage.below[old @places.size] == (enters_at else -1)
  claim every other: Int {
    @mouths.get(other) == if other == reach { old @places.size } else { (old @mouths).get(other) }
  }

  var last = @drainage.add(enters_at)
  spec mouth = last
  @mouths[reach] = last
  @places.push(Place(reach, 0, :mouth))
  for done, place in gathered {
    invariant last == mouth + done and @places.size == last + 1 and @drainage.below.size == last + 1

    invariant every p in mouth + 1..@places.size {
      @places[p].reach == reach
        and @places[p].km == gathered[p - mouth - 1].km
        and @places[p].role == gathered[p - mouth - 1].role
        and @places[p].listed_on == gathered[p - mouth - 1].listed_on
        and @places[p].run.units == @places[p].km.units - @places[p - 1].km.units
        and @drainage.below[p] == p - 1
    }

    @places.push(Place { ..place, run: place.km - @places[last].km })
    last = @drainage.add(last)
  }
}

// Returns each reach's places above its mouth, going upstream.
fn gather_places(rows: Listing, index: ReachIndex) -> List<List<Place>> {
  proved require index.reaches == rows.reaches
  claim if succeeds {
    result.size == rows.reaches.size and are_joins_gathered(rows, result)
  }

  claim if succeeds {
    every reach in 0..result.size {
      are_above_mouth(rows.reaches, rows.features, reach, result[reach])
    }
  }

  claim if succeeds {
    every n in 0..rows.features.size { is_gathered(result, :feature(n)) }
  }

  claim if succeeds { are_ons_clear(rows.reaches, rows.features) }

  var gathered = List.filled(rows.reaches.size, List<Place>())

  // The sort below is stable, so at one km, places stay in the order that they're added here.
  for kind_rank, kind in Kind.all {
    invariant are_gathered(rows, gathered, kind_rank, 0)
    invariant every n in 0..rows.features.size {
      if Int(rows.features[n].kind) < kind_rank {
        is_gathered(gathered, :feature(n)) and is_clear(rows.reaches, rows.features[n].on)
      }
    }

    for number, feature in rows.features {
      invariant are_gathered(rows, gathered, kind_rank, number)
      invariant every n in 0..rows.features.size {
        if Int(rows.features[n].kind) < kind_rank
            or (rows.features[n].kind == kind and n < number) {
          is_gathered(gathered, :feature(n)) and is_clear(rows.reaches, rows.features[n].on)
        }
      }

      if feature.kind != kind { continue }
      reach = index.locate(feature.on, feature.km, feature.line)
      gather(edit gathered, rows, index, Place(reach, feature.km, :feature(number)))
    }
  }

  for number, upper in rows.reaches {
    invariant are_gathered(rows, gathered, confluence_rank, number)
    invariant every n in 0..rows.features.size { is_gathered(gathered, :feature(n)) }
    invariant every seen in 0..number {
      if rows.reaches[seen].outflow is :bank(on, _, _) { is_clear(rows.reaches, on) }
    }

    :bank(on, km, bank) = upper.outflow else continue
    reach = index.locate(on, km, upper.line)
    gather(edit gathered, rows, index, Place(reach, km, :confluence(number, bank)))
  }

  for reach, row in rows.reaches {
    invariant gathered.size == rows.reaches.size and are_joins_gathered(rows, gathered)
    invariant every r in 0..reach { are_above_mouth(rows.reaches, rows.features, r, gathered[r]) }
    invariant every r in reach..gathered.size {
      are_gathered_on(rows, r, gathered[r], confluence_rank, rows.reaches.size)
    }

    invariant every n in 0..rows.features.size { is_gathered(gathered, :feature(n)) }

    gathered[reach].sort_by(place => place.km)
    gathered[reach].push(Place(reach, row.length, :head(index.heads.get(reach))))
  }

  gathered
}

// Puts a place above those that are at its spot already, some of which may be on a head reach. Then
// it moves across the join to be above them, and keeps its `listed_on`. Only the claims read
// `rows`.
fn gather(edit gathered: List<List<Place>>, rows: Listing, index: ReachIndex, place: Place) {
  proved require index.reaches == rows.reaches, place.role is :feature(_) | :confluence(_, _)
  proved require is_as_listed(rows.reaches, rows.features, place)
  proved require are_gathered(
    rows,
    gathered,
    rank(rows.features, place.role),
    row_number(place.role),
  )
  claim are_gathered(rows, gathered, rank(rows.features, place.role), row_number(place.role) + 1)
  claim is_gathered(gathered, place.role)
  claim every role: Role {
    if is_gathered(old gathered, role) { is_gathered(gathered, role) }
  }

  spot = index.spot(place.site())
  if spot != place.site() and gathered[spot.reach].any(other => other.km == spot.km) {
    gathered[spot.reach].push(Place { ..place, reach: spot.reach, km: spot.km })
  } else {
    gathered[place.reach].push(place)
  }
}
