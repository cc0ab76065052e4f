import ./helpers { basin_of, line_like_row, place_of, plain_header }
import ./listing { Problem }

test "each dam is found by its name, just as the list has it" (first: Text, second: Text) {
  space = each("", " ", "  ", "\t", "\n", "\u{a0}", "\u{3000}")
  names: List<Text> = ["D{first}{space}{second}1", "D{first}{space}{second}", "{space}E"]
  var rows = "reach,A,,,,9,\n"
  for km, name in names { rows += "dam,\"{name.replace(`"`, `""`)}\",A,{km},,,1\n" }

  basin = basin_of(rows) catch Problem(problem) {
    expect problem.line == line_like_row(plain_header + rows, ",")
    expect problem.message.starts_with("this looks like a row")
    return
  }

  for number, name in names { expect find(basin, name) == place_of(basin, number) }
}
