// Runs the real main on a simulated machine, for the tests of whole commands.
import server/scenarios { CommandResult, run_command }
import ./main
import ./mill

const harbour: Str = embed "../examples/harbour.txt"
pub const morning: Str = embed "../examples/morning.csv"
const quay = "bridge quay\nlights lights\ndeck north south\n"

// The machine starts with the examples, and with descriptions of the mill and of a two-leaf quay.
pub fn with_tool(scene: fn()) {
  scenarios.run(
    main.main,
    autostart: false,
    files: [
      ("harbour.txt", harbour),
      ("morning.csv", morning),
      ("mill.txt", mill.description),
      ("quay.txt", quay),
    ],
    scene,
  )
}

pub fn printed(text: Str) -> CommandResult { CommandResult { stdout: "{text}\n" } }

pub fn found_faults(text: Str) -> CommandResult { CommandResult { ..printed(text), exit_code: 1 } }

pub fn refused(message: Str) -> CommandResult {
  CommandResult { exit_code: 2, stderr: "drawbridge: {message}\n" }
}

// What a command prints, without the last newline. It has to succeed, with no message.
pub fn output_of(command: Str) -> Text {
  ran = run_command(command)
  expect ran == CommandResult { stdout: ran.stdout }
  ran.stdout.trim_end()
}
