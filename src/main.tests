// These tests run the real main on a simulated machine.
import server/scenarios { CommandResult, read_file, run_command, write_file }

const squares = """
  joint 2
  repeat 10,0 0,10
  shape square 0,0 8,0 8,8 0,8
  tile square at 1,1 color teal
  """

const hall = "walls 0,0 12,0 12,10 0,10\nfixture 20,0 30,0 30,9\nstart 0,0 turn 90"

fn with_tool(scene: fn()) {
  scenarios.run(
    main,
    autostart: false,
    files: [("good", squares), ("bad", squares.replace("joint 2", "joint 1")), ("hall", hall)],
    scene,
  )
}

const picture = """
  <svg xmlns="http://www.w3.org/2000/svg" width="900" height="450" viewBox="0 0 15 7.5">
  <rect width="15" height="7.5" fill="#c8c2b6"/>
  <polygon points="1,1 9,1 9,9 1,9" fill="#008080"/>
  <polygon points="11,1 19,1 19,9 11,9" fill="#008080"/>
  </svg>

  """

test "a pattern that fits is drawn" with scenarios {
  with_tool(() => {
    expect run_command("good --width 15 --height 7.5") == CommandResult { stdout: picture }
    expect run_command("- --width 15 --height 7.5 -o out", input: squares) == CommandResult {}
    expect read_file("out") == picture
    expect run_command("good").stdout.contains(`viewBox="0 0 40 40"`)
    expect run_command("good --check") == CommandResult {}
  })
}

test "a patch has the grout's color, and the tiles that reach in from its left" with scenarios {
  bricks = """
    joint 2
    grout #333
    repeat 42,0 21,22
    shape brick 0,0 40,0 40,20 0,20
    tile brick at 0,0 color tan
    """
  stdout = """
    <svg xmlns="http://www.w3.org/2000/svg" width="900" height="540" viewBox="0 0 50 30">
    <rect width="50" height="30" fill="#333333"/>
    <polygon points="42,0 82,0 82,20 42,20" fill="#d2b48c"/>
    <polygon points="0,0 40,0 40,20 0,20" fill="#d2b48c"/>
    <polygon points="21,22 61,22 61,42 21,42" fill="#d2b48c"/>
    <polygon points="-21,22 19,22 19,42 -21,42" fill="#d2b48c"/>
    </svg>

    """

  with_tool(() => {
    expect run_command("- --width 50 --height 30", input: bricks) == CommandResult { stdout }
  })
}

test "a rejected pattern leaves the last drawing alone" with scenarios {
  with_tool(() => {
    write_file("out", picture)
    expect run_command("bad -o out").exit_code == 1
    expect read_file("out") == picture
  })
}

test "a drawing that can't be made is reported" with scenarios {
  with_tool(() => {
    expect run_command("good -o ./good").exit_code == 2
    expect read_file("good") == squares
    unsaved = run_command("good -o missing/out")
    expect unsaved.exit_code == 3 and unsaved.stdout == ""
    expect unsaved.stderr.contains("can't write the drawing")
    expect run_command("good --width 0").exit_code == 2
    expect run_command("good --height 1000001").exit_code == 2
  })
}

test "a pattern on standard input isn't overwritten by its drawing" with scenarios {
  with_tool(() => {
    expect run_command("- -o good", input: squares)
      == CommandResult { exit_code: 2, stderr: "tiles: the drawing would overwrite the pattern\n" }
    expect read_file("good") == squares
  })
}

test "a rejection gives the file and the line" with scenarios {
  with_tool(() => {
    rejected = run_command("bad")
    expect rejected.exit_code == 1 and rejected.stdout == ""
    expect rejected.stderr.starts_with("bad:4: gap near ")
    expect run_command("-", input: "{squares}\ngrout")
      == CommandResult { exit_code: 1, stderr: "-:5: expected `grout COLOR`\n" }
    expect not run_command("-", input: "\u{1b}[31m").stderr.contains("\u{1b}")
  })
}

test "a file that can't be read isn't a rejection" with scenarios {
  with_tool(() => {
    expect run_command("x")
      == CommandResult { exit_code: 2, stderr: "tiles: \"x\": no such file or folder\n" }
  })
}

const tally = """
  square #008080: 1 whole, 1 cut
  total: 1 whole, 1 cut
  sliver: square #008080, 13% left, from 11,1 to 12,9

  """

test "a room is counted or drawn" with scenarios {
  with_tool(() => {
    expect run_command("good --room hall --count") == CommandResult { stdout: tally }
    expect run_command("good --room - --count", input: hall) == CommandResult { stdout: tally }
    expect run_command("- --room hall --count -o out", input: squares) == CommandResult {}
    expect read_file("out") == tally
    expect not run_command("good --room hall --count --sliver 13").stdout.contains("sliver")
    expect run_command("good --room hall").stdout.contains(`viewBox="0 0 12 10"`)
    expect run_command("good --room hall --count --check -o hall") == CommandResult {}
    expect run_command("good --room hall --count -o missing/out").exit_code == 3
  })
}

test "a room's bad lines come after the pattern's problems" with scenarios {
  options = each("", " --count", " --check")
  with_tool(() => {
    write_file("crossed", "start 0,0\nwalls 0,0 300,200 300,0 0,200\nstart 1,1\n")
    problems = """
      crossed:2: the edge from 0,0 to 300,200 runs into the one from 300,0 to 0,200
      crossed:3: the start was already given on line 1

      """

    expect run_command("good --room crossed{options}")
      == CommandResult { exit_code: 1, stderr: problems }
    expect run_command("bad --room crossed{options}")
      == CommandResult { exit_code: 1, stderr: run_command("bad").stderr + problems }
    expect run_command("- --room crossed{options}", input: "{squares}\ngrout")
      == CommandResult { exit_code: 1, stderr: "-:5: expected `grout COLOR`\n" + problems }
  })
}

test "a pattern is rejected even in a room that's within one tile" with scenarios {
  with_tool(() => {
    write_file("closet", "walls 2,2 8,2 8,8 2,8")
    expect run_command("bad --room closet --count") == run_command("bad")
    expect run_command("bad --room closet") == run_command("bad")
  })
}

test "a wrong command line for a room exits with 2, and changes nothing" with scenarios {
  (command, message) = each(
    ("good --count", "--count needs --room"),
    ("good --count --check", "--count needs --room"),
    ("good --room hall --sliver 25", "--sliver needs --count"),
    ("good --room hall --count --sliver 101", "--sliver"),
    ("good --room hall --count --sliver -1", "--sliver"),
    ("good --room hall --count --sliver 2.5", "--sliver"),
    ("good --room hall --width 5", "can't be used with --room"),
    ("good --room hall --height 5", "can't be used with --room"),
    ("- --room -", "can't both be standard input"),
    ("good --room x", "no such file"),
    ("bad --room x --check", "no such file"),
    ("good --room hall -o hall", "the drawing would overwrite the room"),
    ("good --room - --count -o hall", "the count would overwrite the room"),
    ("good --room hall --count -o good", "the count would overwrite the pattern"),
  )

  with_tool(() => {
    refused = run_command(command, input: hall)
    expect refused.exit_code == 2 and refused.stdout == "" and refused.stderr.contains(message)
    expect read_file("good") == squares and read_file("hall") == hall
  })
}

test "a room with several areas is checked, and one bad area rejects it" with scenarios {
  options = each("", " --count", " --check")
  first = "walls 0,0 316,0 316,203 0,203"
  with_tool(() => {
    expect run_command("good --room - --check", input: "{first}\nwalls 1000,0 1300,0 1000,300\n")
      == CommandResult {}

    write_file("flat.room", "{first}\nwalls 1000,0 1300,200 1300,0 1000,200\n")
    stderr =
      "flat.room:2: the edge from 1000,0 to 1300,200 runs into the one from 1300,0 to 1000,200\n"
    expect run_command("good --room flat.room{options}") == CommandResult { exit_code: 1, stderr }
  })
}

test "a comment ends at a bare carriage return" with scenarios {
  with_tool(() => {
    write_file(
      "floor.tiles",
      "// White squares.\rjoint 3\rrepeat 103,0 0,103\rshape square 0,0 100,0 100,100 0,100\r"
        + "tile square at 0,0 color white\r",
    )
    write_file(
      "flat.room",
      "walls 0,0 203,0 203,203 0,203 // the hall\rwalls 1030,0 1130,0 1130,100 1030,100\r",
    )

    stdout = """
      square #ffffff: 5 whole, 0 cut
      area 1: 4 whole, 0 cut
      area 2: 1 whole, 0 cut
      total: 5 whole, 0 cut

      """

    expect run_command("floor.tiles --room flat.room --count") == CommandResult { stdout }
  })
}

test "lines are numbered through mixed endings" with scenarios {
  with_tool(() => {
    write_file(
      "flat.room",
      "walls 0,0 203,0 203,203 0,203\r\n\r\n// the kitchen\rwalls 1000,0 1300,200 1300,0 1000,200\n",
    )

    rejected = run_command("good --room flat.room --count")
    expect rejected.exit_code == 1 and rejected.stdout == ""
    expect rejected.stderr.starts_with("flat.room:4: the edge from ")
  })
}

const one_room_only = "--room takes one file, which may hold several areas"

test "a second room is a wrong command line" with scenarios {
  with_tool(() => {
    write_file("a.room", "walls 0,0 1690,0 1690,1203 0,1203\n")
    write_file("b.room", "walls 1790,0 3012,0 3012,1203 1790,1203\n")
    refused = run_command("good --room a.room --room b.room --count")
    expect refused.exit_code == 2 and refused.stdout == ""
    expect refused.stderr.contains(one_room_only)
  })
}

type RoomArgument = Int where 0 <= it <= 4
type RoomArguments = List<RoomArgument> where 2 <= it.size <= 4

const room_arguments: List<Text> = [
  "--room hall", "--room=hall", "--room -", "--room missing", "--room good",
]

test "no room that's named is ever passed over, whatever else is asked for" (named: RoomArguments)
    with scenarios {
  others = each("good", "good --count", "good --check", "good --count -o out", "bad -o out")
  rooms_named = named.map(i => room_arguments[i])
  with_tool(() => {
    refused = run_command("{rooms_named[0]} {others} {rooms_named[1..].join(" ")}", input: hall)
    expect refused.exit_code == 2 and refused.stdout == "" and read_file("out") is none
    expect refused.stderr.contains(one_room_only)
  })
}

test "any other option may still be given again, and the last one counts" with scenarios {
  with_tool(() => {
    expect run_command("good --width 1 --width 15 --height 1 --height 7.5 -o first -o last")
      == CommandResult {}
    expect read_file("first") is none and read_file("last") == picture
    expect run_command("good --room hall --count --count --sliver 0 --sliver 25").stdout == tally
  })
}

test "a file that's named like the option isn't a second room" with scenarios {
  with_tool(() => {
    write_file("--room", squares)
    expect run_command("--room hall --count -- --room") == CommandResult { stdout: tally }
    expect run_command("good --room hall --count --out=--room=1") == CommandResult {}
  })
}
