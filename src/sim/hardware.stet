// A server's disk, processor and network link, and a rack's uplink. Each does one piece of work at
// a time, in order.
import /src/node/roster { NodeId }
import /src/node/spans { Span, Timeline, time_covered }

pub table Part | label: Str {
  disk         | "disk"
  processor    | "processor"
  link_out     | "network out"
  link_in      | "network in"
}

// Each direction of a rack's uplink is a device of its own.
pub table Direction | label: Str {
  outward           | "uplink out"
  inward            | "uplink in"
}

// Bytes in a second.
pub type Rate = Int where it >= 1

pub data Hardware {
  memory: Size = 16_000_000_000,
  disk: Rate = 100_000_000,
  processor: Rate = 500_000_000,
  link: Rate = 1_000_000_000,
}

pub fn Hardware.rate(self, part: Part) -> Rate {
  match part {
    :disk => @disk
    :processor => @processor
    :link_out | :link_in => @link
  }
}

// What a piece of work is for. `log` is a new segment that no recovery waits for yet.
pub type Purpose = recovery(dead: NodeId) | log(owner: NodeId) | other

pub type Device {
  pub readonly rate: Rate,
  free_at: Duration = 0s,
  // When work for each purpose was being done here, or was waiting behind other work.
  busy: Map<Purpose, Timeline> = Map(),
}

pub fn Device.new(rate: Rate) -> Device { Device { rate } }

// Rounds up to a microsecond.
pub fn time_for(bytes: Size, rate: Rate) -> Duration {
  1us * (bytes.mul_div(1_000_000, rate, :ceiling) else panic("a script's sizes are limited"))
}

// Queues the work, and returns when it will be done.
pub fn Device.enqueue(edit self, purpose: Purpose, bytes: Size, now: Duration) -> Duration {
  @free_at = max(@free_at, now) + time_for(bytes, @rate)
  @charge(purpose, Span { start: now, end: @free_at })
  @free_at
}

// From now on, the work that's queued for `queued` counts for `purpose` too.
pub fn Device.charge_queued(edit self, queued: Purpose, purpose: Purpose, now: Duration) {
  end = @busy.get(queued)?.end() else return
  if end > now { @charge(purpose, Span { start: now, end }) }
}

fn Device.charge(edit self, purpose: Purpose, span: Span) {
  @busy.get_or_insert(purpose, Timeline()).add(span)
}

// Drops the work that a crash leaves undone.
pub fn Device.stop(edit self, now: Duration) {
  for _, edit timeline in @busy { timeline.stop(now) }
}

pub fn Device.busy_spans(self, purpose: Purpose, window: Span) -> List<Span> {
  @busy.get(purpose)?.within(window) else []
}

pub fn Device.busy_between(self, purpose: Purpose, start: Duration, end: Duration) -> Duration {
  time_covered(@busy_spans(purpose, Span { start, end }))
}

test "work waits its turn, and only the time inside a window counts" {
  var disk = Device(1000)
  expect disk.enqueue(:other, 2000, 1s) == 3s
  expect disk.enqueue(:other, 1000, 2s) == 4s
  expect disk.enqueue(:other, 3000, 9s) == 12s
  expect disk.busy_between(:other, 2s, 10s) == 3s
  disk.stop(11s)
  expect disk.busy_between(:other, 0s, 1m) == 5s
}

test "other work counts for a recovery only while the recovery waits behind it" {
  var link = Device(1000)
  expect link.enqueue(:other, 5000, 0s) == 5s
  expect link.enqueue(:recovery(1), 1000, 3s) == 6s
  expect link.enqueue(:recovery(2), 4000, 4s) == 10s
  expect link.busy_between(:recovery(1), 0s, 1m) == 3s
  expect link.busy_between(:recovery(3), 0s, 1m) == 0s
}

test "a segment counts for a recovery from when the recovery starts to wait for it" {
  var link = Device(1000)
  _ = link.enqueue(:log(2), 5000, 0s)
  _ = link.enqueue(:log(3), 4000, 0s)
  link.charge_queued(:log(2), :recovery(1), 3s)
  link.charge_queued(:log(2), :recovery(1), 7s)
  expect link.busy_between(:recovery(1), 0s, 1m) == 2s
}

expect time_for(1, 1_000_000_000) == 1us
