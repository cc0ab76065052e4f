import cli
import io
import system
import ./basin { Basin }
import ./dams
import ./flood
import ./flood_csv
import ./folder
import ./listing
import ./page
import ./schematic { Schematic }
import ./sheet
import ./timing

// Draws a river system as a schematic of its dams, gauges and towns.
data Options {
  all_streams: Bool,  // also draw the streams with nothing listed on or above them
  command: Command,
}

type Command =
  | save(list: cli.File, folder: cli.File)  // save the basin and every dam's sheet
  | basin(list: cli.File)                   // print the basin as SVG
  | sheet(list: cli.File, dam: Text)        // print one dam's sheet as SVG
  | flood(list: cli.File, dam: Text)        // print who is flooded if a dam fails, as CSV

Options is cli.Cli { command as "COMMAND" }

data NoSuchDam { id: Text }

fn read_basin(list: cli.File) -> Basin { Basin(listing.parse(io.read_text(list.path()))) }

fn load(list: cli.File, options: Options) -> Schematic {
  Schematic(read_basin(list), options.all_streams)
}

fn dam_called(rivers: Basin, id: Str) -> Int { dams.find(rivers, id) else fail NoSuchDam { id } }

fn run(options: Options) {
  match options.command {
    :save(list, out) => {
      saved = folder.save_all(load(list, options), out.path())
      Console.print("saved the basin and {saved.sheet_count.with_noun("sheet", "sheets")}")
      for name in saved.strays {
        io.print_error("dams: {name} isn't for any dam in this list, and may be out of date")
      }
    }
    :basin(list) => io.write_stdout(page.basin_page(load(list, options)))
    :sheet(list, id) => {
      drawing = load(list, options)
      io.write_stdout(sheet.dam_sheet(drawing, dam_called(drawing.basin, id)))
    }
    :flood(list, id) => {
      rivers = read_basin(list)
      paces = timing.paces(rivers) else fail listing.Problem {
        line: rivers.outlet_reach().line,
        message: "min_per_km is missing, and a flood needs it on the outlet's reach",
      }

      io.write_stdout(flood_csv.text(rivers, flood.of(rivers, paces, dam_called(rivers, id))))
    }
  }
}

fn complain(exit_code: u8, message: Str) -> u8 {
  io.report(exit_code, "dams: {system.unquoted_line(message)}")
}

fn main() -> u8 {
  options = cli.read<Options>("dams") catch e { return cli.report(e) }
  run(options) catch e {
    return match e {
      listing.Problem(problem) => complain(1, "line {problem.line}: {problem.message}")
      NoSuchDam(dam) => complain(1, "there is no dam \"{dam.id}\". If it has an id, give that")
      io.Error(failure) => complain(2, "{failure}")
    }
  }

  0
}
