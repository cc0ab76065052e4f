import cli
import io
import system
import ./basin { Basin }
import ./listing
import ./page
import ./schematic { Schematic }

// Draws a river system as a schematic of its dams, gauges and towns.
data Options {
  all_streams: Bool,  // also draw the streams with nothing listed on or above them
  command: Command,
}

type Command =
  | basin(list: cli.File)  // print the basin as SVG

Options is cli.Cli { command as "COMMAND" }

fn load(list: cli.File, options: Options) -> Schematic {
  Schematic(Basin(listing.parse(io.read_text(list.path()))), options.all_streams)
}

fn run(options: Options) {
  match options.command {
    :basin(list) => io.write_stdout(page.basin_page(load(list, options)))
  }
}

fn complain(exit_code: u8, message: Str) -> u8 {
  io.report(exit_code, "dams: {system.unquoted_line(message)}")
}

fn main() -> u8 {
  options = cli.read<Options>("dams") catch e { return cli.report(e) }
  run(options) catch e {
    return match e {
      listing.Problem(problem) => complain(1, "line {problem.line}: {problem.message}")
      io.Error(failure) => complain(2, "{failure}")
    }
  }

  0
}
