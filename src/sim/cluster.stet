// Runs the nodes' rules on simulated hardware and a simulated network, one event at a time. The
// same configuration and the same calls always give the same run.
part agenda, charging, route, settling

import random
import /src/node/backup { Damage }
import /src/node/coordinator { Coordinator }
import /src/node/protocol { Message, Outbox, SegmentId, Task }
import /src/node/racks { RackId, Racks }
import /src/node/roster { NodeId, Roster, coordinator_id }
import /src/node/rows { Entry, RowId, Value, total_bytes }
import /src/node/scatter { Policy }
import /src/node/server { Event, Server, WriteResult }
import /src/node/spans { Span }
import ./hardware { Device, Direction, Hardware, Part, Purpose, Rate }
import ./network { Conditions, Network }

const heartbeats_per_timeout = 10

// `uplink` is none if it has no limit.
pub data Rack { name: Text, servers: List<NodeId> = [], uplink: Rate? = none }

pub data Config {
  // One for each server.
  hardware: List<Hardware>,
  // The first owner of each tablet.
  owners: List<NodeId>,
  // If there are any, each server is in exactly one.
  racks: List<Rack> = [],
  policy: Policy = Policy {},
  conditions: Conditions = Conditions {},
  timeout: Duration = 100ms,
  seed: Int = 1,
}

pub type Machine {
  pub readonly server: Server,
  pub readonly crashed_at: Duration? = none,
  // A script can isolate a server and crash it at the same time, and this tells which came first.
  was_isolated_before_crash: Bool = false,
  devices: List<Device>,
}

pub fn Machine.device(self, part: Part) -> edit Device { @devices[Int(part)] }

pub type Cluster {
  pub readonly now: Duration = 0s,
  pub readonly coordinator: Coordinator,
  pub readonly machines: List<Machine>,
  pub readonly racks: List<Rack>,
  // Only those that have a limit.
  pub readonly uplinks: Map<(RackId, Direction), Device>,
  // What clients were told of their writes.
  pub readonly results: Map<WriteResult, Int> = Map(),
  pub readonly acknowledged: List<Entry> = [],
  network: Network,
  agenda: Heap<Scheduled> = Heap(),
  scheduled: Int = 0,
  backlog: Backlog,
  tick_interval: Duration,
  next_tick: Duration = 0s,
}

// Returns a cluster in which every server has started its log.
pub fn Cluster.new(config: Config) -> Cluster {
  require config.timeout >= 1ms

  racks = Racks(config.racks.map(rack => rack.servers))
  roster = Frozen.of(Roster(config.hardware.size, config.owners, racks))
  machines = roster.living.map(id => {
    hardware = config.hardware[Int(id) - 1]
    Machine {
      server: Server(
        id,
        hardware.memory,
        config.policy,
        roster,
        random.stream(config.seed, Int(id)),
      ),
      devices: Part.all.map(part => Device(hardware.rate(part))),
    }
  })

  var cluster = Cluster {
    coordinator: Coordinator(roster.value, config.timeout),
    machines,
    racks: config.racks,
    uplinks: build_uplinks(config.racks),
    network: Network(config.conditions, random.stream(config.seed, 0), racks),
    backlog: Backlog(machines.size),
    tick_interval: config.timeout / heartbeats_per_timeout,
  }

  cluster.step()
  cluster.settle()
  cluster
}

fn build_uplinks(racks: [Rack]) -> Map<(RackId, Direction), Device> {
  var uplinks = Map<(RackId, Direction), Device>()
  for id, rack in racks {
    rate = rack.uplink else continue
    for direction in Direction.all { uplinks[(id, direction)] = Device(rate) }
  }

  uplinks
}

pub fn Cluster.machine(self, id: NodeId) -> edit Machine { @machines[Int(id) - 1] }

// Starts these writes, without waiting for them to be acknowledged.
pub fn Cluster.write(edit self, rows: [RowId], value: Value) {
  var written = Set<NodeId>()
  for row in rows {
    if @reachable_owner(row) is some(owner) {
      @results.increment(@machine(owner).server.write(row, value))
      written.add(owner)
    } else {
      @results.increment(:unavailable)
    }
  }

  for owner in written {
    var out = Outbox {}
    @machine(owner).server.advance(@now, edit out)
    @carry_out(owner, out)
  }
}

pub type Reading = unavailable | answered(owner: NodeId, entry: Entry?)

pub fn Cluster.read(self, row: RowId) -> Reading {
  owner = @reachable_owner(row) else return :unavailable
  :answered(owner, @machine(owner).server.rows.winners.get(row))
}

pub fn Cluster.crash(edit self, server: NodeId) {
  if not @is_running(server) { return }
  now = @now
  was_isolated = @died_at(server) is none and @network.reachable_from(server) >= now
  edit machine = @machine(server)
  machine.crashed_at = now
  machine.was_isolated_before_crash = was_isolated
  for edit device in machine.devices { device.stop(now) }
}

pub fn Cluster.crash_rack(edit self, rack: RackId) {
  for server in copy @racks[rack].servers { @crash(server) }
}

pub fn Cluster.isolate(edit self, server: NodeId, length: Duration) {
  @network.isolate(server, Span { start: @now, end: @now + length })
  @schedule(@now + length, :end_of_isolation)
}

pub fn Cluster.isolate_rack(edit self, rack: RackId, length: Duration) {
  @network.isolate_rack(rack, Span { start: @now, end: @now + length })
  @schedule(@now + length, :end_of_isolation)
}

// When the server crashed or was taken for dead, whichever came first.
pub fn Cluster.died_at(self, server: NodeId) -> Duration? {
  crashed_at = @machine(server).crashed_at
  declared_at = @coordinator.declared_at.get(server) else return crashed_at
  min(crashed_at else declared_at, declared_at)
}

// If the server was isolated when it died, this is when that isolation began.
pub fn Cluster.cut_off_at(self, server: NodeId) -> Duration? {
  died_at = try @died_at(server)
  isolation = try @network.isolations_of(server).span_at(died_at)
  came_first = isolation.start < died_at or @machine(server).was_isolated_before_crash
  if came_first { isolation.start } else { none }
}

// Damages up to `copies` of a segment's copies on running peers, and returns how many. The good
// ones go first, and then a corrupt one can still be lost.
pub fn Cluster.damage(edit self, segment: SegmentId, damage: Damage, copies: Size) -> Int {
  var damaged = 0
  targets: List<Damage?> = if damage == :lost { [none, :corrupt] } else { [none] }
  for before in targets {
    for peer in copy @coordinator.roster.living {
      if damaged == copies { return damaged }
      if @is_running(peer) and @machine(peer).server.damage(segment, damage, before) {
        damaged += 1
      }
    }
  }

  damaged
}

fn Cluster.is_running(self, node: NodeId) -> Bool {
  node == coordinator_id or @machine(node).crashed_at is none
}

// Clients go by the coordinator's roster.
fn Cluster.reachable_owner(self, row: RowId) -> NodeId? {
  owner = @coordinator.roster.owner(row.tablet)
  if @coordinator.roster.dead.has(owner) or not @is_running(owner) { return none }
  if @now < @network.reachable_from(owner) { none } else { owner }
}

fn Cluster.tick(edit self) {
  @next_tick += @tick_interval
  for id in 1..=@machines.size { @notify(NodeId(id), :tick) }

  var out = Outbox {}
  @coordinator.tick(@now, edit out)
  @carry_out(coordinator_id, out)
}

fn Cluster.notify(edit self, server: NodeId, take event: Event) {
  if not @is_running(server) { return }

  var out = Outbox {}
  was_logging = @machine(server).server.is_logging_share()
  @machine(server).server.handle(event, @now, edit out)
  if not was_logging and @machine(server).server.is_logging_share() { @charge_log_to_job(server) }
  @carry_out(server, out)
}

fn Cluster.carry_out(edit self, node: NodeId, take out: Outbox) {
  for effect in take out.effects {
    match take effect {
      :send(to, message) => @send(Packet(node, to, message))
      :work(task, bytes) => {
        part: Part = if task is :load(_) { :disk } else { :processor }
        @schedule(@occupy(node, part, @task_purpose(node, task), bytes), :task_done(node, task))
      }
      :acknowledge(writes) => @acknowledged.append(writes)
    }
  }
}

// Returns when the work will be done.
fn Cluster.occupy(
  edit self,
  server: NodeId,
  part: Part,
  purpose: Purpose,
  bytes: Size,
) -> Duration {
  @machine(server).device(part).enqueue(purpose, bytes, @now)
}
