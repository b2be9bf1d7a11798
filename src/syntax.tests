table Ending  | text: Str {
  line_feed   | "\n"
  return_only | "\r"
  pair        | "\r\n"
}

// A good line, a bad one, or one with nothing to read.
table Statement | text: Str {
  good          | "mark a b"
  unknown       | "other"
  blank         | ""
  spaces        | " \t"
}

data Line { statement: Statement, has_comment: Bool, ending: Ending }

fn Line.text(self) -> Text {
  "{@statement.text}{if @has_comment { "// mark c" } else { "" }}"
}

// Each line that's passed on, and then each problem, with its number.
fn reading_of(source: Str) -> List<Text> {
  keywords = [Keyword { usage: "mark WORD ...", is_required: true, may_repeat: true }]
  var found = List<Text>()
  read_lines(
    source,
    keywords,
    (line, _, words) => found.push("{line}: {words.join(" ")}"),
  ) catch e {
    found.append(e.problems.map(problem => "{problem.line}: {problem.message}"))
  }

  found
}

test "a file reads the same, line for line, whatever endings it mixes" (
  lines: List<Line>,
  is_last_ended: Bool,
) {
  var source = ""
  for i, line in lines {
    source += line.text()
    if i == lines.size - 1 and not is_last_ended { break }

    // A line feed straight after a carriage return would be the same ending.
    is_half = source.ends_with("\r") and line.ending is :line_feed
    source += if is_half { "\r\n" } else { line.ending.text }
  }

  found = reading_of(source)
  expect found == reading_of(lines.map(line => line.text()).join("\n"))
  for i, line in lines {
    expect found.has("{i + 1}: mark a b") == (line.statement is :good)
  }
}
