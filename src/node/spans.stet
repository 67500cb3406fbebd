// Stretches of simulated time.

// Includes its start, and not its end.
pub data Span { start: Duration, end: Duration }

// Time that's in several of the spans counts once.
pub fn time_covered(take spans: List<Span>) -> Duration {
  spans.sort_by_int(span => span.start.micros())
  var total = 0s, counted_until = 0s
  for span in spans {
    total += max(span.end - max(span.start, counted_until), 0s)
    counted_until = max(counted_until, span.end)
  }

  total
}

type Second = Int where 0 <= it <= 12

test "spans cover each second that's in any of them, once" (drawn: List<(Second, Second)>) {
  spans = drawn.map(((a, b)) => Span { start: 1s * min(a, b), end: 1s * max(a, b) })
  seconds = List.filled_by(12, second => 1s * second)
  expect time_covered(spans)
    == 1s * seconds.count(at => spans.any(span => span.start <= at < span.end))
}
