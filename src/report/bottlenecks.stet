// What held a recovery up, going by how long each device had its work.
import /src/node/racks { RackId }
import /src/node/roster { NodeId }
import /src/node/spans { Span, time_covered }
import /src/sim/cluster { Cluster }
import /src/sim/hardware { Direction, Part }
import ./layout { grid, time_text }

// The longest time on one kind of device, and the average of the servers or racks that used theirs.
// `spans` has the times of them all.
data Usage { device: Text, busiest: Text, peak: Duration, average: Duration, spans: List<Span> }

// `noticing` is how long the crash or isolation went unnoticed. `working` runs from then until the
// tables opened.
pub fn describe_bottlenecks(
  cluster: Cluster,
  dead: NodeId,
  noticing: Duration,
  working: Span,
) -> Text {
  of_servers = Part.all.filter_map(part => measure(cluster, dead, part, working.start, working.end))
  of_racks =
    Direction.all.filter_map(way => measure_uplinks(cluster, dead, way, working.start, working.end))
  usages = (of_servers + of_racks).sorted_by(usage => -usage.peak)
  for_others = cluster.coordinator.waits_for_others(dead)
  waiting =
    working.end - working.start - time_covered(usages.flat_map(usage => usage.spans) + for_others)
  verdict = "  Bottleneck: {name_bottleneck(usages, noticing, time_covered(for_others), waiting)}\n"
  if usages.is_empty() { return verdict }

  var rows: List<List<Text>> = [["Device", "Busiest", "Busy for", "Average"]]
  for usage in usages {
    rows.push([usage.device, usage.busiest, time_text(usage.peak), time_text(usage.average)])
  }

  verdict + grid(rows, 2)
}

fn measure(cluster: Cluster, dead: NodeId, part: Part, start: Duration, end: Duration) -> Usage? {
  times = cluster.machines.filter_map(machine => {
    // Nobody waits for a server that has been taken for dead, even if it goes on working.
    until = min(cluster.coordinator.declared_at.get(machine.server.id) else end, end)
    busy = machine.device(part).busy_spans(:recovery(dead), Span { start, end: until })
    if busy.is_empty() { none } else { (machine.server.id, busy) }
  })

  summarize(part.label, times, server => "server {server}")
}

fn measure_uplinks(
  cluster: Cluster,
  dead: NodeId,
  direction: Direction,
  start: Duration,
  end: Duration,
) -> Usage? {
  var times = List<(RackId, List<Span>)>()
  for id, rack in cluster.racks {
    uplink = cluster.uplinks.get((id, direction)) else continue

    // Nobody waits for an uplink once the last of its rack's servers is gone.
    var until = start
    for server in rack.servers { until = max(until, cluster.died_at(server) else end) }
    busy = uplink.busy_spans(:recovery(dead), Span { start, end: min(until, end) })
    if not busy.is_empty() { times.push((id, busy)) }
  }

  summarize(direction.label, times, id => "rack {cluster.racks[id].name}")
}

// In a tie, the first of `times` is the busiest.
fn summarize<T: Copy>(device: Str, times: [(T, List<Span>)], name: fn(T) -> Text) -> Usage? {
  lengths = times.map(((user, busy)) => (user, time_covered(busy)))
  (busiest, peak) = try lengths.max_by(((_, length)) => length)
  var total = 0s
  for (_, length) in lengths { total += length }
  spans = times.flat_map(((_, busy)) => busy)
  Usage { device, busiest: name(busiest), peak, average: total / times.size, spans }
}

// `usages` has the busiest first. `for_others` is the time spent behind other recoveries, and
// `waiting` is the time spent neither there nor on any device.
fn name_bottleneck(
  usages: [Usage],
  noticing: Duration,
  for_others: Duration,
  waiting: Duration,
) -> Text {
  longest_wait = max(noticing, max(for_others, waiting))
  if usages.first() is some(top) and top.peak >= longest_wait {
    "{top.device} on {top.busiest}"
  } else if noticing == longest_wait {
    "noticing the crash"
  } else if for_others == longest_wait {
    "waiting for heirs that were busy with another recovery"
  } else {
    "waiting for messages, or for other failures to be noticed"
  }
}

test "the bottleneck is the longest of the busiest device, the timeout and the waiting" {
  usages = [Usage { device: "disk", busiest: "server 3", peak: 50ms, average: 10ms, spans: [] }]
  expect name_bottleneck(usages, 40ms, 0s, 10ms) == "disk on server 3"
  expect name_bottleneck(usages, 51ms, 0s, 10ms) == "noticing the crash"
  expect name_bottleneck(usages, 40ms, 0s, 51ms).starts_with("waiting for messages")
  expect name_bottleneck(usages, 40ms, 50ms, 50ms) == "disk on server 3"
  expect name_bottleneck(usages, 40ms, 51ms, 49ms).starts_with("waiting for heirs")
}
