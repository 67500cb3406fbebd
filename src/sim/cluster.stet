// Runs the nodes' rules on simulated hardware and a simulated network, one event at a time. The
// same configuration and the same calls always give the same run. This file sets the cluster up,
// tells its nodes what happens and carries out their effects. Each other job has a part of its own.
part agenda, charging, clients, faults, route, settling

import random
import /src/node/backup { Damage }
import /src/node/coordinator { Coordinator }
import /src/node/protocol { Message, Outbox, SegmentId, Task }
import /src/node/racks { RackId, Racks }
import /src/node/roster { NodeId, Roster, coordinator_id }
import /src/node/rows { Entry, RowId, Value, total_bytes }
import /src/node/scatter { Policy }
import /src/node/server { Event, Server, WriteResult }
import /src/node/spans { Span }
import ./hardware { Device, Direction, Hardware, Part, Purpose, Rate }
import ./network { Conditions, Network }

const heartbeats_per_timeout = 10

// `uplink` is none if it has no limit.
pub data Rack { name: Text, servers: List<NodeId> = [], uplink: Rate? = none }

pub data Config {
  // One for each server.
  hardware: List<Hardware>,
  // The first owner of each tablet.
  owners: List<NodeId>,
  // If there are any, each server is in exactly one.
  racks: List<Rack> = [],
  policy: Policy = Policy {},
  conditions: Conditions = Conditions {},
  timeout: Duration = 100ms,
  seed: Int = 1,
}

pub type Machine {
  pub readonly server: Server,
  pub readonly crashed_at: Duration? = none,
  // A script can isolate a server and crash it at the same time, and this tells which came first.
  was_isolated_before_crash: Bool = false,
  devices: List<Device>,
}

pub fn Machine.device(self, part: Part) -> edit Device { @devices[Int(part)] }

pub type Cluster {
  pub readonly now: Duration = 0s,
  pub readonly coordinator: Coordinator,
  pub readonly machines: List<Machine>,
  pub readonly racks: List<Rack>,
  // Only those that have a limit.
  pub readonly uplinks: Map<(RackId, Direction), Device>,
  // What clients were told of their writes.
  pub readonly results: Map<WriteResult, Int> = Map(),
  pub readonly acknowledged: List<Entry> = [],
  network: Network,
  agenda: Heap<Scheduled> = Heap(),
  scheduled: Int = 0,
  backlog: Backlog,
  tick_interval: Duration,
  next_tick: Duration = 0s,
}

// Returns a cluster in which every server has started its log.
pub fn Cluster.new(config: Config) -> Cluster {
  require config.timeout >= 1ms

  racks = Racks(config.racks.map(rack => rack.servers))
  roster = Frozen.of(Roster(config.hardware.size, config.owners, racks))
  machines = roster.living.map(id => {
    hardware = config.hardware[Int(id) - 1]
    Machine {
      server: Server(
        id,
        hardware.memory,
        config.policy,
        roster,
        random.stream(config.seed, Int(id)),
      ),
      devices: Part.all.map(part => Device(hardware.rate(part))),
    }
  })

  var cluster = Cluster {
    coordinator: Coordinator(roster.value, config.timeout),
    machines,
    racks: config.racks,
    uplinks: build_uplinks(config.racks),
    network: Network(config.conditions, random.stream(config.seed, 0), racks),
    backlog: Backlog(machines.size),
    tick_interval: config.timeout / heartbeats_per_timeout,
  }

  cluster.step()
  cluster.settle()
  cluster
}

fn build_uplinks(racks: [Rack]) -> Map<(RackId, Direction), Device> {
  var uplinks = Map<(RackId, Direction), Device>()
  for id, rack in racks {
    rate = rack.uplink else continue
    for direction in Direction.all { uplinks[(id, direction)] = Device(rate) }
  }

  uplinks
}

pub fn Cluster.machine(self, id: NodeId) -> edit Machine { @machines[Int(id) - 1] }

fn Cluster.is_running(self, node: NodeId) -> Bool {
  node == coordinator_id or @machine(node).crashed_at is none
}

fn Cluster.tick(edit self) {
  @next_tick += @tick_interval
  for id in 1..=@machines.size { @notify(NodeId(id), :tick) }

  var out = Outbox {}
  @coordinator.tick(@now, edit out)
  @carry_out(coordinator_id, out)
}

fn Cluster.notify(edit self, server: NodeId, take event: Event) {
  if not @is_running(server) { return }

  var out = Outbox {}
  was_logging = @machine(server).server.is_logging_share()
  @machine(server).server.handle(event, @now, edit out)
  if not was_logging and @machine(server).server.is_logging_share() { @charge_log_to_job(server) }
  @carry_out(server, out)
}

fn Cluster.carry_out(edit self, node: NodeId, take out: Outbox) {
  for effect in take out.effects {
    match take effect {
      :send(to, message) => @send(Packet(node, to, message))
      :work(task, bytes) => {
        part: Part = if task is :load(_) { :disk } else { :processor }
        @schedule(@occupy(node, part, @task_purpose(node, task), bytes), :task_done(node, task))
      }
      :acknowledge(writes) => @acknowledged.append(writes)
    }
  }
}

// Returns when the work will be done.
fn Cluster.occupy(
  edit self,
  server: NodeId,
  part: Part,
  purpose: Purpose,
  bytes: Size,
) -> Duration {
  @machine(server).device(part).enqueue(purpose, bytes, @now)
}
