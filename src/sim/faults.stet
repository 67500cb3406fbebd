// The faults that a script can cause, and when they put a server out of action.
part of cluster

pub fn Cluster.crash(edit self, server: NodeId) {
  if not @is_running(server) { return }
  now = @now
  was_isolated = @died_at(server) is none and @network.reachable_from(server) >= now
  edit machine = @machine(server)
  machine.crashed_at = now
  machine.was_isolated_before_crash = was_isolated
  for edit device in machine.devices { device.stop(now) }
}

pub fn Cluster.crash_rack(edit self, rack: RackId) {
  for server in copy @racks[rack].servers { @crash(server) }
}

pub fn Cluster.isolate(edit self, server: NodeId, length: Duration) {
  @network.isolate(server, Span { start: @now, end: @now + length })
  @schedule(@now + length, :end_of_isolation)
}

pub fn Cluster.isolate_rack(edit self, rack: RackId, length: Duration) {
  @network.isolate_rack(rack, Span { start: @now, end: @now + length })
  @schedule(@now + length, :end_of_isolation)
}

// When the server crashed or was taken for dead, whichever came first.
pub fn Cluster.died_at(self, server: NodeId) -> Duration? {
  crashed_at = @machine(server).crashed_at
  declared_at = @coordinator.declared_at.get(server) else return crashed_at
  min(crashed_at else declared_at, declared_at)
}

// If the server was isolated when it died, this is when that isolation began.
pub fn Cluster.cut_off_at(self, server: NodeId) -> Duration? {
  died_at = try @died_at(server)
  isolation = try @network.isolations_of(server).span_at(died_at)
  came_first = isolation.start < died_at or @machine(server).was_isolated_before_crash
  if came_first { isolation.start } else { none }
}

// Damages up to `copies` of a segment's copies on running peers, and returns how many. The good
// ones go first, and then a corrupt one can still be lost.
pub fn Cluster.damage(edit self, segment: SegmentId, damage: Damage, copies: Size) -> Int {
  var damaged = 0
  targets: List<Damage?> = if damage == :lost { [none, :corrupt] } else { [none] }
  for before in targets {
    for peer in copy @coordinator.roster.living {
      if damaged == copies { return damaged }
      if @is_running(peer) and @machine(peer).server.damage(segment, damage, before) {
        damaged += 1
      }
    }
  }

  damaged
}
