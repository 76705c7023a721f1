// These tests run the real main on a simulated machine.
import server/scenarios { CommandResult, run_command, write_file }

const harbour: Str = embed "../examples/harbour.txt"
const morning: Str = embed "../examples/morning.csv"

fn with_tool(scene: fn()) {
  scenarios.run(
    main,
    autostart: false,
    files: [("harbour.txt", harbour), ("morning.csv", morning)],
    scene,
  )
}

fn refused(message: Str) -> CommandResult {
  CommandResult { exit_code: 2, stderr: "drawbridge: {message}\n" }
}

test "input is read, or refused with its file and line" with scenarios {
  with_tool(() => {
    expect run_command("harbour.txt morning.csv")
      == CommandResult { stdout: "harbour: 3 closures\n" }
    expect run_command("x morning.csv") == refused("x: no such file or folder")
    expect run_command("harbour.txt x") == refused("x: no such file or folder")

    write_file("bad.txt", "bridge b\ndeck a a\n")
    expect run_command("bad.txt morning.csv") == refused("bad.txt:2: there are two parts named a")
    expect run_command("harbour.txt -", input: "time,bridge\n\nnoon,harbour\n")
      == refused("-:3: expected a time such as 2026-03-01T08:15:00Z")
  })
}
