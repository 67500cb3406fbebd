// Holds the printed times and bottleneck of random recoveries against what the hardware allows.
// The limits come from bytes and speeds alone. Only the time in which no device is busy comes from
// the simulated devices.
import random
import /src/draws { pick }
import /src/node/roster { NodeId }
import /src/node/rows { RowId }
import /src/node/scatter { Policy }
import /src/sim/cluster { Cluster, Config }
import /src/sim/hardware { Hardware, Part }
import /src/sim/network { Conditions }
import ./helpers { find_line, printed, section_on }

// With these sizes and speeds, every time is a whole number of the report's tenths of a
// millisecond.
const row_bytes = 100
const speeds: List<Int> = [2000, 20_000, 100_000, 1_000_000]

// A printed time may be this far from the real one.
const rounding = 50us

// Server 1 has been recovered from a log of full segments, while nothing else went on.
data Run { config: Config, rows: List<RowId>, cluster: Cluster, report: Text }

fn Run.new(seed: u32) -> Run {
  var rng = random.new(seed)
  usual = speeds[rng.below(speeds.size)..]
  hardware = List.filled_by(rng.between(2, 7), _ => Hardware {
    disk: pick(edit rng, usual),
    processor: pick(edit rng, usual),
    link: pick(edit rng, usual),
  })

  tablets = rng.between(1, 12)
  rows_per_segment = rng.between(1, 5)
  heirs: Size? = if rng.chance(0.3) { rng.between(1, 2) } else { none }
  config = Config {
    hardware,
    owners: List.filled(tablets, NodeId(1)),
    policy: Policy {
      copies: rng.between(1, 3),
      segment_bytes: rows_per_segment * row_bytes,
      heirs,
    },
    conditions: Conditions {
      latency: pick(edit rng, [0s, 100us, 5ms]),
      jitter: pick(edit rng, [0s, 1ms]),
    },
    timeout: pick(edit rng, [20ms, 300ms]),
    seed: rng.below(1000),
  }

  rows = List.filled_by(rows_per_segment * rng.between(1, 10), key => {
    RowId { tablet: key % tablets, key }
  })

  var cluster = Cluster(config)
  cluster.write(rows, :sized(row_bytes))
  cluster.settle()
  cluster.run_for(100us * rng.below(300))
  cluster.crash(1)
  cluster.settle()
  Run { config, rows, report: section_on(cluster, 1), cluster }
}

fn Run.printed_times(self, label: Str) -> List<Duration> {
  printed(@report, label).words().filter_map(word => {
    (whole, tenths) = word.cut('.')
    100us * try "{whole.replace(",", "")}{try tenths}".to_int()
  })
}

fn Run.printed_time(self, label: Str) -> Duration { @printed_times(label)[0] }

// A kind of device that no server used has no row in the report.
fn Run.has_row(self, part: Part) -> Bool { find_line(@report, part.label) is not none }

fn Run.survivors(self) -> List<NodeId> { @cluster.coordinator.roster.living }

fn Run.is_inherited_by(self, row: RowId, heir: NodeId) -> Bool {
  @cluster.read(row) is :answered(owner, some(_)) and owner == heir
}

fn Run.inherited_bytes(self, heir: NodeId) -> Int {
  row_bytes * @rows.count(row => @is_inherited_by(row, heir))
}

// With no faults, each segment is loaded once, by the first holder that heirs are told to ask.
fn Run.loaded_bytes(self, holder: NodeId) -> Int {
  findings = @cluster.coordinator.recoveries[1].findings else panic("the census has ended")
  @config.policy.segment_bytes * findings.sources.value.count(holders => holders[0] == holder)
}

// The bytes that a server loads for its own share, and so sends to nobody.
fn Run.own_bytes(self, server: NodeId) -> Int {
  findings = @cluster.coordinator.recoveries[1].findings else panic("the census has ended")
  row_bytes * @rows.count(row => {
    segment = row.key * row_bytes / @config.policy.segment_bytes
    findings.sources.value[segment][0] == server and @is_inherited_by(row, server)
  })
}

fn Run.heirs(self) -> List<NodeId> { @survivors().filter(server => @inherited_bytes(server) > 0) }

fn Run.new_copies(self) -> Int { min(@config.policy.copies, @survivors().size - 1) }

fn Run.time_to_move(self, bytes: Int, server: NodeId, part: Part) -> Duration {
  hardware = @config.hardware[Int(server) - 1]
  speed = match part {
    :disk => hardware.disk
    :processor => hardware.processor
    :link_out | :link_in => hardware.link
  }

  1s * bytes / speed
}

data Limits { least: Duration, most: Duration }

fn Limits.allow(self, shown: Duration) -> Bool { @least - rounding <= shown <= @most + rounding }

// How long the recovery keeps a device busy. That's exact, except for how many new copies come in.
fn Run.work(self, server: NodeId, part: Part) -> Limits {
  loaded = @loaded_bytes(server)
  inherited = @inherited_bytes(server)
  bytes = match part {
    :disk => loaded
    :processor => loaded + inherited
    :link_out => loaded - @own_bytes(server) + inherited * @new_copies()
    :link_in => inherited - @own_bytes(server)
  }

  copies_in = if part == :link_in { @rows.size * row_bytes - inherited } else { 0 }
  Limits {
    least: @time_to_move(bytes, server, part),
    most: @time_to_move(bytes + copies_in, server, part),
  }
}

fn Run.longest(self, time: fn(NodeId) -> Duration) -> Duration {
  @survivors().map(server => time(server)).max() else panic("there's a survivor")
}

fn Run.busiest(self, part: Part) -> Limits {
  Limits {
    least: @longest(server => @work(server, part).least),
    most: @longest(server => @work(server, part).most),
  }
}

fn Run.trips(self, count: Int) -> Limits {
  conditions = @config.conditions
  Limits {
    least: conditions.latency * count,
    most: (conditions.latency + conditions.jitter) * count,
  }
}

// The crash comes up to a tick after the last heartbeat, and is noticed on a tick.
fn Run.noticing(self) -> Limits {
  tick = @config.timeout / 10
  Limits { least: @config.timeout - tick, most: @config.timeout + tick + @trips(1).most }
}

// An offer crosses the network, and so do a fetch and a piece, unless the heir is the holder. At
// best a server's devices all work at once.
fn Run.earliest_done(self, server: NodeId) -> Duration {
  loaded = @loaded_bytes(server)
  inherited = @inherited_bytes(server)
  if loaded == 0 and inherited == 0 { return 0s }

  // A processor can go on sorting while the first pieces make their trip.
  trips_in = if loaded == 0 { 3 } else if inherited == 0 { 2 } else { 1 }
  trips_out = Int(loaded > 0 and @heirs() != [server])
  working = max(
    @work(server, :disk).least + @trips(trips_in + trips_out).least,
    @work(server, :processor).least + @trips(trips_in).least,
  )

  crossing = max(loaded, inherited) - @own_bytes(server)
  if crossing == 0 { return working }
  max(working, @time_to_move(crossing, server, :link_out) + @trips(3).least)
}

// At worst each stage waits for the one before it to end everywhere, and a processor has two
// stages.
fn Run.replaying(self) -> Limits {
  var most = @busiest(:processor).most
  for part in Part.all { most += @busiest(part).most }
  Limits {
    least: @longest(server => @earliest_done(server)),
    most: most + @trips(if @survivors().size == 1 { 1 } else { 3 }).most,
  }
}

// An heir's new segments take two round trips each, one after another, and then it reports.
fn Run.trips_to_scatter(self, heir: NodeId) -> Limits {
  segments = @inherited_bytes(heir).ceil_div(@config.policy.segment_bytes)
  @trips(1 + if @new_copies() == 0 { 0 } else { 4 * segments })
}

// An heir scatters nothing until it has replayed its whole share.
fn Run.earliest_ready(self, heir: NodeId) -> Duration {
  bytes = @inherited_bytes(heir)
  own = @own_bytes(heir)
  receiving = max(
    if own == bytes { 0s } else { @work(heir, :link_in).least + @trips(3).least },
    @time_to_move(bytes, heir, :processor) + @trips(if own == 0 { 3 } else { 1 }).least,
  )

  sending = @time_to_move(bytes * @new_copies(), heir, :link_out)
  @noticing().least + @trips(2).least + receiving + sending + @trips_to_scatter(heir).least
}

// At worst, only one link is busy at a time.
fn Run.scattering(self) -> Limits {
  var most = @longest(heir => @trips_to_scatter(heir).most)
  for server in @survivors() {
    most += @work(server, :link_out).most + @work(server, :link_in).most
  }

  Limits { least: @trips(1).least, most }
}

test "each phase takes no less and no more than the hardware allows" (seed: u32) {
  run = Run(seed)
  var sum = 0s
  for (phase, limits) in [
    ("noticing the crash", run.noticing()),
    ("finding the segments", run.trips(2)),
    ("loading, sorting and replaying", run.replaying()),
    ("scattering new copies", run.scattering()),
  ] {
    expect limits.allow(run.printed_time(phase))
    sum += run.printed_time(phase)
  }

  total = run.printed_time("Server 1: recovered in")
  expect sum - rounding * 5 <= total <= sum + rounding * 5

  heirs = run.heirs()
  ready = heirs.map(heir => run.printed_times("server {heir}").last() else panic("it has a time"))
  expect ready.max() == total
  for at, heir in heirs { expect ready[at] + rounding >= run.earliest_ready(heir) }
}

// The server that's named at the start of `text`.
fn server_in(text: Str) -> NodeId {
  NodeId(text.words().get(1)?.to_int() else panic("it names a server"))
}

test "each kind of device is busy for as long as its bytes take" (seed: u32) {
  run = Run(seed)
  for part in Part.all {
    expect run.has_row(part) == (run.busiest(part).most > 0s)
    if not run.has_row(part) { continue }

    [peak, average] = run.printed_times(part.label) else panic("a device has two times")
    expect run.busiest(part).allow(peak)
    expect run.work(server_in(printed(run.report, part.label)), part).allow(peak)
    if part == :link_in { continue }

    times = run.survivors().map(server => run.work(server, part).least).filter(time => time > 0s)
    mean = 1us * times.sum(time => time.micros()) / times.size
    expect Limits { least: mean, most: mean }.allow(average)
  }
}

// Halves the time until, in each part, either no device is busy or one is busy throughout.
fn Run.idle_between(self, start: Duration, end: Duration) -> Duration {
  busy = @longest(server => {
    machine = @cluster.machine(server)
    Part.all.map(part => machine.device(part).busy_between(:recovery(1), start, end)).max()
      else panic("a server has devices")
  })

  if busy == 0s or busy == end - start { return end - start - busy }
  middle = start + (end - start) / 2
  @idle_between(start, middle) + @idle_between(middle, end)
}

test "nothing took longer than what's named as the bottleneck" (seed: u32) {
  run = Run(seed)
  noticing = run.printed_time("noticing the crash")
  peaks = Part.all.map(part => if run.has_row(part) { run.printed_time(part.label) } else { 0s })
  coordinator = run.cluster.coordinator
  waiting = run.idle_between(coordinator.declared_at[1], coordinator.recoveries[1].changed_at)

  verdict = printed(run.report, "Bottleneck:")
  named = if Part.all.first_where(each => verdict.starts_with(each.label)) is some(part) {
    expect server_in(verdict.trim_prefix("{part.label} on"))
      == server_in(printed(run.report, part.label))
    peaks[Int(part)]
  } else if verdict == "noticing the crash" {
    noticing
  } else {
    expect verdict.starts_with("waiting for messages")
    waiting
  }

  for rival in peaks + [noticing, waiting] { expect named + rounding * 2 >= rival }
}
