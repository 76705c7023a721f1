// The command line: reads the files that it names, and prints what was asked for.
import cli
import io
import system
import ./bridges { Bridge }
import ./closures
import ./description
import ./logs { BridgeLog }

// Rebuilds drawbridge openings from controller logs, and finds the movements that are slowing down.
data Options { description: cli.File, logs: LogFiles }

type LogFiles = List<cli.FileOrDash> where it.size > 0

Options is cli.Cli { description as "DESCRIPTION", logs as "LOG" }

type BadInput { message: Text }

fn read_description(file: cli.File) -> List<Bridge> {
  text = io.read_text(file.path()) catch e { fail BadInput { message: e.unquoted() } }
  description.parse(text) catch e {
    fail BadInput { message: "{file.text()}:{e.line}: {e.message}" }
  }
}

fn read_logs(files: [cli.FileOrDash], city: [Bridge]) -> List<BridgeLog> {
  var city_logs = city.map(bridge => BridgeLog.new(bridge))
  for file in files {
    var reader = logs.FileReader.new()
    io.reader_or_stdin(file.path())
        .each_line(line => reader.add_line(line, city, edit city_logs)) catch e {
      fail match e {
        logs.BadRow(row) => BadInput { message: "{file.text()}:{row.line}: {row.message}" }
        io.Error(reason) => BadInput { message: reason.unquoted() }
      }
    }
  }

  for edit log in city_logs { log.tidy() }
  city_logs
}

fn report_error(exit_code: u8, message: Str) -> u8 {
  io.report(exit_code, "drawbridge: {system.unquoted_line(message)}")
}

fn main() -> u8 {
  options = cli.read<Options>("drawbridge") catch e { return cli.report(e) }
  city = read_description(options.description) catch e { return report_error(2, e.message) }
  city_logs = read_logs(options.logs, city) catch e { return report_error(2, e.message) }
  for index, bridge in city {
    history = closures.rebuild(bridge, city_logs[index], 300_000)
    Console.print("{bridge.name}: {history.closures.size} closures")
  }

  0
}
