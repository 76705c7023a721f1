// The command line: reads the files that it names, and prints what was asked for.
import cli
import io
import system
import ./bridges { Bridge }
import ./description

// Rebuilds drawbridge openings from controller logs, and finds the movements that are slowing down.
data Options { description: cli.File }

Options is cli.Cli { description as "DESCRIPTION" }

type BadInput { message: Text }

fn read_description(file: cli.File) -> List<Bridge> {
  text = io.read_text(file.path()) catch e { fail BadInput { message: e.unquoted() } }
  description.parse(text) catch e {
    fail BadInput { message: "{file.text()}:{e.line}: {e.message}" }
  }
}

fn report_error(exit_code: u8, message: Str) -> u8 {
  io.report(exit_code, "drawbridge: {system.unquoted_line(message)}")
}

fn main() -> u8 {
  options = cli.read<Options>("drawbridge") catch e { return cli.report(e) }
  city = read_description(options.description) catch e { return report_error(2, e.message) }
  for bridge in city { Console.print("{bridge.name}: {bridge.parts.size} parts") }
  0
}
