type Second = Int where 0 <= it <= 12

fn span_of(a: Second, b: Second) -> Span { Span { start: 1s * min(a, b), end: 1s * max(a, b) } }

fn seconds_in(spans: [Span]) -> List<Duration> {
  seconds = List.filled_by(12, second => 1s * second)
  seconds.filter(at => spans.any(span => span.start <= at < span.end))
}

test "spans cover each second that's in any of them, once" (drawn: List<(Second, Second)>) {
  spans = drawn.map(((a, b)) => span_of(a, b))
  expect time_covered(spans) == 1s * seconds_in(spans).size
}

test "a timeline has just the seconds that were added, with a gap after each span" (
  drawn: List<(Second, Second)>,
  edges: (Second, Second),
) {
  spans = drawn.map(((a, b)) => span_of(a, b))
  timeline = Timeline.of(spans)
  expect seconds_in(timeline.spans) == seconds_in(spans)
  for at in 1..timeline.spans.size { expect timeline.spans[at - 1].end < timeline.spans[at].start }

  window = span_of(edges.0, edges.1)
  expect seconds_in(timeline.within(window))
    == seconds_in(spans).filter(at => window.start <= at < window.end)
}
