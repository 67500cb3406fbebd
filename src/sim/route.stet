// A packet's route: its sender's link, the uplink out, the network, the uplink in and its
// receiver's link. The steps are in that order here.
part of cluster

data Packet {
  from: NodeId,
  to: NodeId,
  message: Message,
  // The bytes that take up each link and uplink on its way.
  payload: Size,
  // When it last reached the network, after its sender's link and uplink. It's 0s until then,
  // since an optional would make every entry of the agenda larger.
  reached_network_at: Duration = 0s,
}

// Only log entries take up a link. Other messages pass them, so a busy server doesn't look dead.
fn Packet.new(from: NodeId, to: NodeId, take message: Message) -> Packet {
  payload = match message {
    :store(_, :sealed(entries)) => total_bytes(entries.value)
    :piece(piece) => total_bytes(piece.entries)
    else => 0
  }

  Packet { from, to, message, payload }
}

// What a server sends to itself never meets its link or the network.
fn Cluster.send(edit self, take packet: Packet) {
  if not @is_running(packet.from) { return }
  if packet.to == packet.from { return @schedule(@now, :delivery(packet)) }
  bytes = packet.payload
  if bytes == 0 { return @cross_network(packet) }
  @schedule(@occupy(packet.from, :link_out, @packet_purpose(packet), bytes), :left_link(packet))
}

fn Cluster.leave_rack(edit self, take packet: Packet) {
  if not @is_running(packet.from) { return }
  done_at = @occupy_uplink(packet, :outward) else return @cross_network(packet)
  @schedule(done_at, :left_rack(packet))
}

// A lost packet is sent again for as long as its sender runs, unless it's a heartbeat.
fn Cluster.cross_network(edit self, take packet: Packet) {
  if not @is_running(packet.from) { return }
  packet.reached_network_at = @now
  match @network.carry(packet.from, packet.to, @now) {
    :lost(resend_at) => if packet.message is not :heartbeat {
      @schedule(resend_at, :resend(packet))
    }
    :arrives(times) => for at in times {
      @schedule(at, if packet.payload == 0 { :delivery(packet) } else { :reached_rack(packet) })
    }
  }
}

fn Cluster.enter_rack(edit self, take packet: Packet) {
  if not @is_running(packet.to) { return }
  done_at = @occupy_uplink(packet, :inward) else return @enter_link(packet)
  @schedule(done_at, :reached_link(packet))
}

fn Cluster.enter_link(edit self, take packet: Packet) {
  if not @is_running(packet.to) { return }
  done_at = @occupy(packet.to, :link_in, @packet_purpose(packet), packet.payload)
  @schedule(done_at, :delivery(packet))
}

fn Cluster.deliver(edit self, take packet: Packet) {
  if packet.to != coordinator_id {
    return @notify(packet.to, :message(packet.from, packet.message))
  }

  var out = Outbox {}
  @coordinator.receive(packet.from, packet.message, @now, edit out)
  @carry_out(coordinator_id, out)
}

// Returns when the packet will be through, or none if it stays in its rack or meets no limit.
fn Cluster.occupy_uplink(edit self, packet: Packet, direction: Direction) -> Duration? {
  from = try @coordinator.roster.racks.holding(packet.from)
  to = try @coordinator.roster.racks.holding(packet.to)
  uplink = (if direction == :outward { from } else { to }, direction)
  if from == to or not @uplinks.has(uplink) { return none }
  purpose = @packet_purpose(packet)
  @uplinks[uplink].enqueue(purpose, packet.payload, @now)
}
