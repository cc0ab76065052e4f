// Saves the basin and every dam's sheet in one folder.
import io
import unicode
import ./dams { dam_at }
import ./page
import ./schematic { Schematic }
import ./sheet

const sheet_prefix = "dam-"
const max_stem_bytes = 120  // well within what file systems allow

// `strays` are the sheets in the folder that aren't for any dam in the list.
pub data Saved { sheet_count: Int, strays: List<Text> }

pub fn save_all(drawing: Schematic, folder: Path) -> Saved {
  basin = drawing.basin
  places = dams.places(basin).sorted_by(dam => dam_at(basin, dam).line)
  names = file_names(places.map(dam => copy dam_at(basin, dam).id))

  io.make_folders(folder)
  io.save("{folder}/basin.svg", page.basin_page(drawing))
  for index, dam in places {
    io.save("{folder}/{names[index]}", sheet.dam_sheet(drawing, dam))
  }

  current = Set.of(names)
  strays = io.list_names(folder).filter(name => {
    name.starts_with(sheet_prefix) and name.ends_with(".svg") and not current.has(name)
  })

  Saved { sheet_count: places.size, strays }
}

fn file_names(ids: [Text]) -> List<Text> {
  // No dam's sheet replaces another's.
  claim result.size == ids.size
  claim every i in 0..result.size {
    every j in 0..i { result[i] != result[j] }
  }

  var names = List<Text>()
  for id in ids {
    stem = sheet_prefix + slug(id)
    var name = "{stem}.svg", number = 1
    while names.has(name) {
      number += 1
      name = "{stem}_{number}.svg"
    }

    names.push(name)
  }

  names
}

// Case is folded, since many file systems ignore it.
fn slug(id: Str) -> Text {
  key = unicode.name_key(id)
  words = unicode.split_where(key, c => not is_in_word(c))
  words.filter(word => not word.is_empty()).join("-").first_bytes(max_stem_bytes)
}

// Letters, numbers, and marks such as the vowel signs of Hindi or Thai.
fn is_in_word(c: Char) -> Bool { unicode.category(c).label[0] is 'L' | 'N' | 'M' }

expect file_names(["St. Mary's", "st mary s", "../Émosson", "?"])
  == ["dam-st-mary-s.svg", "dam-st-mary-s_2.svg", "dam-émosson.svg", "dam-.svg"]

expect slug("é".repeat(200)).size == 120
expect file_names(["कोटा", "केटी", "Dam Ⅱ"]) == ["dam-कोटा.svg", "dam-केटी.svg", "dam-dam-ⅱ.svg"]

test "a file name loses only a name's case, spaces, punctuation and symbols, in any script" {
  for code in 0..0x20000 {
    c = Char.of(u32(code)) else continue
    if unicode.is_printable(c) and c != ' ' and not unicode.is_punctuation_or_symbol(c) {
      expect slug("a{c}b") == unicode.name_key("a{c}b")
    }
  }
}
