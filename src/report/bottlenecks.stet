// What held a recovery up, going by how long each device had its work.
import /src/node/racks { RackId }
import /src/node/roster { NodeId }
import /src/node/spans { Span, time_covered }
import /src/sim/cluster { Cluster }
import /src/sim/hardware { Device, Direction, Part }
import ./layout { grid, time_text }

// Where a device is in the cluster.
type Place = server(id: NodeId, part: Part) | uplink(rack: RackId, direction: Direction)

// The longest time on one kind of device, and the average of the servers or racks that used theirs.
// `spans` has the times of them all.
data Usage { device: Text, busiest: Text, peak: Duration, average: Duration, spans: List<Span> }

// `noticing` is how long the crash or isolation went unnoticed. `working` runs from then until the
// tables opened.
pub fn describe_bottlenecks(
  cluster: Cluster,
  dead: NodeId,
  noticing: Duration,
  working: Span,
) -> Text {
  usages = measure_all(cluster, dead, working).sorted_by(usage => -usage.peak)
  for_others = cluster.coordinator.waits_for_others(dead)
  waiting =
    working.end - working.start - time_covered(usages.flat_map(usage => usage.spans) + for_others)
  verdict = "  Bottleneck: {name_bottleneck(usages, noticing, time_covered(for_others), waiting)}\n"
  if usages.is_empty() { return verdict }

  var rows: List<List<Text>> = [["Device", "Busiest", "Busy for", "Average"]]
  for usage in usages {
    rows.push([usage.device, usage.busiest, time_text(usage.peak), time_text(usage.average)])
  }

  verdict + grid(rows, 2)
}

// Returns the kinds of device that were used, in the order that breaks a tie.
fn measure_all(cluster: Cluster, dead: NodeId, working: Span) -> List<Usage> {
  of_servers = Part.all.filter_map(part => {
    places = cluster.machines.map(machine => Place.server(machine.server.id, part))
    measure(cluster, dead, working, part.label, places)
  })

  of_racks = Direction.all.filter_map(direction => {
    places = List.filled_by(cluster.racks.size, rack => Place.uplink(rack, direction))
    measure(cluster, dead, working, direction.label, places)
  })

  of_servers + of_racks
}

// In a tie, the first of `places` is the busiest.
fn measure(cluster: Cluster, dead: NodeId, working: Span, device: Str, places: [Place]) -> Usage? {
  var lengths = List<(Place, Duration)>(), total = 0s, spans = List<Span>()
  for place in places {
    busy = place.busy_spans(cluster, dead, working)
    if busy.is_empty() { continue }
    spans.extend(busy)
    length = time_covered(busy)
    lengths.push((place, length))
    total += length
  }

  (busiest, peak) = try lengths.max_by(((_, length)) => length)
  Usage { device, busiest: busiest.name(cluster), peak, average: total / lengths.size, spans }
}

fn Place.busy_spans(self, cluster: Cluster, dead: NodeId, working: Span) -> List<Span> {
  device = @device(cluster) else return []
  end = min(@given_up_at(cluster) else working.end, working.end)
  device.busy_spans(:recovery(dead), Span { ..working, end })
}

// It's none for an uplink that has no limit.
fn Place.device(self, cluster: Cluster) -> read Device? {
  match self {
    :server(id, part) => cluster.machine(id).device(part)
    :uplink(rack, direction) => cluster.uplinks.get((rack, direction))
  }
}

// Nobody waits for a server that has been taken for dead, even if it goes on working, or for an
// uplink once the last of its rack's servers is gone.
fn Place.given_up_at(self, cluster: Cluster) -> Duration? {
  match self {
    :server(id, _) => cluster.coordinator.declared_at.get(id)
    :uplink(rack, _) => {
      var last = 0s
      for server in cluster.racks[rack].servers { last = max(last, try cluster.died_at(server)) }
      last
    }
  }
}

fn Place.name(self, cluster: Cluster) -> Text {
  match self {
    :server(id, _) => "server {id}"
    :uplink(rack, _) => "rack {cluster.racks[rack].name}"
  }
}

// `usages` has the busiest first. `for_others` is the time spent behind other recoveries, and
// `waiting` is the time spent neither there nor on any device.
fn name_bottleneck(
  usages: [Usage],
  noticing: Duration,
  for_others: Duration,
  waiting: Duration,
) -> Text {
  longest_wait = max(noticing, max(for_others, waiting))
  if usages.first() is some(top) and top.peak >= longest_wait {
    "{top.device} on {top.busiest}"
  } else if noticing == longest_wait {
    "noticing the crash"
  } else if for_others == longest_wait {
    "waiting for heirs that were busy with another recovery"
  } else {
    "waiting for messages, or for other failures to be noticed"
  }
}

test "the bottleneck is the longest of the busiest device, the timeout and the waiting" {
  usages = [Usage { device: "disk", busiest: "server 3", peak: 50ms, average: 10ms, spans: [] }]
  expect name_bottleneck(usages, 40ms, 0s, 10ms) == "disk on server 3"
  expect name_bottleneck(usages, 51ms, 0s, 10ms) == "noticing the crash"
  expect name_bottleneck(usages, 40ms, 0s, 51ms).starts_with("waiting for messages")
  expect name_bottleneck(usages, 40ms, 50ms, 50ms) == "disk on server 3"
  expect name_bottleneck(usages, 40ms, 51ms, 49ms).starts_with("waiting for heirs")
}
