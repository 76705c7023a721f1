// These tests run the real main on a simulated machine.
import server/scenarios { CommandResult, run_command, write_file }

const harbour: Str = embed "../examples/harbour.txt"

fn with_tool(scene: fn()) {
  scenarios.run(main, autostart: false, files: [("harbour.txt", harbour)], scene)
}

fn refused(message: Str) -> CommandResult {
  CommandResult { exit_code: 2, stderr: "drawbridge: {message}\n" }
}

test "a description is read, or refused with its file and line" with scenarios {
  with_tool(() => {
    expect run_command("harbour.txt") == CommandResult { stdout: "harbour: 6 parts\n" }
    expect run_command("x") == refused("x: no such file or folder")

    write_file("bad.txt", "bridge b\ndeck a a\n")
    expect run_command("bad.txt") == refused("bad.txt:2: there are two parts named a")
  })
}
