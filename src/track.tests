type Mark = Int where -2 <= it <= 12

fn has_step_after(span: Span<Int>, x: Int) -> Bool { span.first <= x < span.last }

test "each step of a track is in one uncovered span, unless it's covered" (
  ends: List<(Mark, Mark)>,
) {
  covers = ends.map(((a, b)) => Span<Int> { first: min(a, b), last: max(a, b) })
  spans = uncovered(Span { first: 0, last: 10 }, covers, x => F64(x))
  expect spans.all(span => span.first < span.last)
  for x in -2..=12 {
    is_open = 0 <= x < 10 and not covers.any(cover => has_step_after(cover, x))
    expect spans.count(span => has_step_after(span, x)) == if is_open { 1 } else { 0 }
  }
}
