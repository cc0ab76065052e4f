// Chooses how a dam's sheet shows each place.
import ./flood { Hit }
import ./report { Report }
import ./schematic { Tone }

// Returns each place's tone, by where it lies from the dam.
pub fn of(facts: Report, below: [Int]) -> List<Tone> {
  claim result.size == facts.catchment.size
  claim every place in 0..result.size { (result[place] == :downstream) == facts.path.has(place) }
  claim every place in 0..result.size {
    if not facts.path.has(place) {
      result[place] == tone_off_path(facts.catchment, place, below[place])
    }
  }

  var by_place = List.filled_by(
    facts.catchment.size,
    place => tone_off_path(facts.catchment, place, below[place]),
  )
  for place in facts.path { by_place[place] = :downstream }
  by_place
}

fn tone_off_path(is_draining: [Bool], place: Int, next: Int) -> Tone {
  if not is_draining[place] { return :elsewhere }
  if next >= 0 and is_draining[next] { :upstream } else { :rim }
}

// Nothing that has a row in the flood is faded.
pub fn unfade(edit by_place: List<Tone>, hits: [Hit]) {
  claim by_place.size == old by_place.size
  claim every place, tone in old by_place {
    by_place[place]
      == if tone == :elsewhere and hits.any(hit => hit.place == place) { :flooded } else { tone }
  }

  for hit in hits {
    if by_place[hit.place] == :elsewhere { by_place[hit.place] = :flooded }
  }
}
