// A server's disk, processor and network link. Each does one piece of work at a time, in order.

pub table Part | label: Str {
  disk         | "disk"
  processor    | "processor"
  uplink       | "network out"
  downlink     | "network in"
}

// Bytes in a second.
pub type Rate = Int where it >= 1

pub data Hardware {
  memory: Size = 16_000_000_000,
  disk: Rate = 100_000_000,
  processor: Rate = 500_000_000,
  link: Rate = 1_000_000_000,
}

pub fn Hardware.rate(self, part: Part) -> Rate {
  match part {
    :disk => @disk
    :processor => @processor
    :uplink | :downlink => @link
  }
}

data Span { start: Duration, end: Duration }

pub type Device { pub readonly rate: Rate, busy: List<Span> = [] }

pub fn Device.new(rate: Rate) -> Device { Device { rate } }

// Rounds up to a microsecond.
pub fn time_for(bytes: Size, rate: Rate) -> Duration {
  1us * (bytes.mul_div(1_000_000, rate, :ceiling) else panic("a script's sizes are limited"))
}

// Queues the work, and returns when it will be done.
pub fn Device.enqueue(edit self, bytes: Size, now: Duration) -> Duration {
  length = time_for(bytes, @rate)
  if edit @busy.last() is some(last) and last.end >= now {
    last.end += length
    return last.end
  }

  @busy.push(Span { start: now, end: now + length })
  now + length
}

// Drops the work that a crash leaves undone.
pub fn Device.stop(edit self, now: Duration) {
  if edit @busy.last() is some(last) { last.end = min(last.end, now) }
}

pub fn Device.busy_between(self, start: Duration, end: Duration) -> Duration {
  var total = 0s
  for span in @busy {
    total += max(min(span.end, end) - max(span.start, start), 0s)
  }

  total
}

test "work waits its turn, and only the time inside a window counts" {
  var disk = Device(1000)
  expect disk.enqueue(2000, 1s) == 3s
  expect disk.enqueue(1000, 2s) == 4s
  expect disk.enqueue(3000, 9s) == 12s
  expect disk.busy_between(2s, 10s) == 3s
  disk.stop(11s)
  expect disk.busy_between(0s, 1m) == 5s
}

expect time_for(1, 1_000_000_000) == 1us
