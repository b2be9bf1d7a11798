// These tests run the real main on a simulated machine.
import server/scenarios { CommandResult, run_command }

const squares = """
  joint 2
  repeat 10,0 0,10
  shape square 0,0 8,0 8,8 0,8
  tile square at 1,1 color teal
  """

fn with_tool(scene: fn()) {
  scenarios.run(
    main,
    autostart: false,
    files: [("good", squares), ("bad", squares.replace("joint 2", "joint 1"))],
    scene,
  )
}

test "a pattern that fits passes quietly" with scenarios {
  with_tool(() => {
    expect run_command("good") == CommandResult {}
    expect run_command("-", input: squares) == CommandResult {}
  })
}

test "a rejection gives the file and the line" with scenarios {
  with_tool(() => {
    rejected = run_command("bad")
    expect rejected.exit_code == 1 and rejected.stdout == ""
    expect rejected.stderr.starts_with("bad:4: gap near ")
    expect run_command("-", input: "{squares}\ngrout")
      == CommandResult { exit_code: 1, stderr: "-:5: expected `grout COLOR`\n" }
    expect not run_command("-", input: "\u{1b}[31m").stderr.contains("\u{1b}")
  })
}

test "a file that can't be read isn't a rejection" with scenarios {
  with_tool(() => {
    expect run_command("x")
      == CommandResult { exit_code: 2, stderr: "tiles: \"x\": no such file or folder\n" }
  })
}
