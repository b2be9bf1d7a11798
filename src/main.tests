// These tests run the real main on a simulated machine.
import server/scenarios { CommandResult, read_file, run_command, write_file }

const squares = """
  joint 2
  repeat 10,0 0,10
  shape square 0,0 8,0 8,8 0,8
  tile square at 1,1 color teal
  """

fn with_tool(scene: fn()) {
  scenarios.run(
    main,
    autostart: false,
    files: [("good", squares), ("bad", squares.replace("joint 2", "joint 1"))],
    scene,
  )
}

const picture = """
  <svg xmlns="http://www.w3.org/2000/svg" width="900" height="450" viewBox="0 0 15 7.5">
  <rect width="15" height="7.5" fill="#c8c2b6"/>
  <polygon points="1,1 9,1 9,9 1,9" fill="#008080"/>
  <polygon points="11,1 19,1 19,9 11,9" fill="#008080"/>
  </svg>

  """

test "a pattern that fits is drawn" with scenarios {
  with_tool(() => {
    expect run_command("good --width 15 --height 7.5") == CommandResult { stdout: picture }
    expect run_command("- --width 15 --height 7.5 -o out", input: squares) == CommandResult {}
    expect read_file("out") == picture
    expect run_command("good").stdout.contains(`viewBox="0 0 40 40"`)
    expect run_command("good --check") == CommandResult {}
  })
}

test "a rejected pattern leaves the last drawing alone" with scenarios {
  with_tool(() => {
    write_file("out", picture)
    expect run_command("bad -o out").exit_code == 1
    expect read_file("out") == picture
  })
}

test "a drawing that can't be made is reported" with scenarios {
  with_tool(() => {
    expect run_command("good -o ./good").exit_code == 2
    expect read_file("good") == squares
    expect run_command("good -o missing/out").exit_code == 3
    expect run_command("good --width 0").exit_code == 2
    expect run_command("good --height 1000001").exit_code == 2
  })
}

test "a pattern on standard input isn't overwritten by its drawing" with scenarios {
  with_tool(() => {
    expect run_command("- -o good", input: squares)
      == CommandResult { exit_code: 2, stderr: "tiles: the drawing would overwrite the pattern\n" }
    expect read_file("good") == squares
  })
}

test "a rejection gives the file and the line" with scenarios {
  with_tool(() => {
    rejected = run_command("bad")
    expect rejected.exit_code == 1 and rejected.stdout == ""
    expect rejected.stderr.starts_with("bad:4: gap near ")
    expect run_command("-", input: "{squares}\ngrout")
      == CommandResult { exit_code: 1, stderr: "-:5: expected `grout COLOR`\n" }
    expect not run_command("-", input: "\u{1b}[31m").stderr.contains("\u{1b}")
  })
}

test "a file that can't be read isn't a rejection" with scenarios {
  with_tool(() => {
    expect run_command("x")
      == CommandResult { exit_code: 2, stderr: "tiles: \"x\": no such file or folder\n" }
  })
}
