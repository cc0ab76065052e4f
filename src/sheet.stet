// One dam's sheet: the basin with its chain downstream highlighted, beside tables of that chain,
// of the storage upstream and, if the list has paces, of the dam's flood.
import ./amounts { written }
import ./basin { Basin }
import ./catchment { drains_to }
import ./dams { dam_at }
import ./drainage { passes }
import ./flood { Hit }
import ./page { Page }
import ./panel { Table }
import ./report { Report }
import ./schematic { Schematic, Tone }
import ./tables
import ./timing
import ./tones

const flood_caution = "The flood is a rough screening, and no hydraulic study. "
  + "A dam shown as holding may still fail, and other places may be flooded."

pub fn dam_sheet(drawing: Schematic, dam: Int) -> Text {
  // Each place is marked by where it lies from this dam, and whether it's in the flood.
  claim before Page.draw(shown, _) {
    shown.chosen == dam and every place in 0..drawing.basin.drainage.below.size {
      shown.tones.get(place) == true_tone(drawing.basin, dam, place, flood_of(drawing.basin, dam))
    }
  }

  basin = drawing.basin
  facts = Report(basin, dam)
  feature = dam_at(basin, dam)
  var shown_tables: List<Table> = [
    tables.storage(facts),
    tables.chain(basin, facts.chain(basin)),
    tables.reservoirs(basin, facts),
  ]

  var shown_tones = tones.of(facts, basin.drainage.below), notes = List<Text>()
  if flood_of(basin, dam) is some(hits) {
    shown_tables.push(tables.flooding(basin, hits))
    notes.push(flood_caution)
    tones.unfade(edit shown_tones, hits)
  }

  Page {
    title: feature.full_name(),
    subtitle: "{basin.listed_reach(dam).name}, km {written(feature.km)} · {basin.outlet_reach().name} basin",
    tones: shown_tones,
    chosen: dam,
    panel: panel.of(shown_tables),
    notes,
  }.draw(drawing)
}

fn flood_of(basin: Basin, dam: Int) -> List<Hit>? { flood.of(basin, try timing.paces(basin), dam) }

spec fn true_tone(basin: Basin, dam: Int, place: Int, flooded: List<Hit>?) -> Tone {
  if passes(basin.drainage.below, dam, place) { return :downstream }
  if not drains_to(basin, place, dam) {
    is_hit = flooded is some(hits) and hits.any(hit => hit.place == place)
    return if is_hit { :flooded } else { :elsewhere }
  }

  next = basin.drainage.below.get(place) else -1
  if next >= 0 and drains_to(basin, next, dam) { :upstream } else { :rim }
}
