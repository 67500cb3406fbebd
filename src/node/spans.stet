// Stretches of simulated time.

// Includes its start, and not its end.
pub data Span { start: Duration, end: Duration }

// When something was so. Its spans are in order, and any that overlapped or touched are one.
pub type Timeline { pub readonly spans: List<Span> = [] }

pub fn Timeline.new() -> Timeline { Timeline {} }

// Takes the spans in any order.
pub fn Timeline.of(spans: [Span]) -> Timeline {
  var timeline = Timeline()
  for span in spans.sorted_by(each => each.start) { timeline.add(span) }
  timeline
}

// Spans have to be added in the order that they start.
pub fn Timeline.add(edit self, span: Span) {
  if edit @spans.last() is some(last) and last.end >= span.start {
    last.end = max(last.end, span.end)
  } else {
    @spans.push(span)
  }
}

// When the last span ends. It's the start of the run if there's none.
pub fn Timeline.end(self) -> Duration { @spans.last()?.end else 0s }

pub fn Timeline.span_at(self, time: Duration) -> Span? {
  @spans.first_where(span => span.start <= time < span.end)
}

// Cuts the last span short, if it's still going on.
pub fn Timeline.stop(edit self, now: Duration) {
  if edit @spans.last() is some(last) { last.end = min(last.end, now) }
}

// The parts of the spans that lie in the window.
pub fn Timeline.within(self, window: Span) -> List<Span> {
  @spans.filter_map(span => {
    inside = Span { start: max(span.start, window.start), end: min(span.end, window.end) }
    if inside.start < inside.end { inside } else { none }
  })
}

// Time that's in several of the spans counts once.
pub fn time_covered(take spans: List<Span>) -> Duration {
  spans.sort_by_int(span => span.start.micros())
  var total = 0s, counted_until = 0s
  for span in spans {
    total += max(span.end - max(span.start, counted_until), 0s)
    counted_until = max(counted_until, span.end)
  }

  total
}
