import ./helpers { rivers }
import ./listing

test "a damaged list is either refused or drawn" (position: u16, insertion: Text) {
  at = Int(position) % rivers.size
  damaged = "{rivers[..at]}{insertion}{rivers[at + 1..]}"
  river_system = Basin(listing.parse(damaged)) catch listing.Problem(_) { return }

  drawing = Schematic(river_system, keeps_empty: true)
  for dam in dams.places(drawing.basin) { expect dam_sheet(drawing, dam).ends_with("</svg>\n") }
}
