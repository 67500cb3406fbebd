// What `settle` waits for.
part of cluster

// Runs until every crash has been noticed, and nothing is left to happen but heartbeats and the
// work of dead servers. That work stays on the agenda, where it keeps its turn.
pub fn Cluster.settle(edit self) {
  while not @is_settled() { @run_for(@next_tick - @now) }
}

fn Cluster.is_settled(self) -> Bool {
  @backlog.always_awaited == 0
    and @coordinator.roster.living.all(id => @is_running(id) and @backlog.of_server(id) == 0)
}

type SettleRule = ignore | always_wait | wait_while_alive(server: NodeId)

// A server's work is what's on its disk, processor or link, and its messages in its own rack's
// uplink. The rule for a happening mustn't change while it's on the agenda.
fn Cluster.settle_rule(self, happening: Happening) -> SettleRule {
  match happening {
    :delivery(packet) if packet.message is :heartbeat => :ignore
    :task_done(server, _) => :wait_while_alive(server)
    :left_link(packet) | :left_rack(packet) => :wait_while_alive(packet.from)
    :resend(packet) | :reached_rack(packet) | :reached_link(packet) | :delivery(packet)
      if @is_late(packet) => :ignore
    :reached_link(packet) => :wait_while_alive(packet.to)
    :delivery(packet) if packet.payload > 0 => :wait_while_alive(packet.to)
    :resend(_) | :reached_rack(_) | :delivery(_) | :end_of_isolation => :always_wait
  }
}

// Its log bytes reached the network only after its sender was taken for dead. To wait for one such
// packet after another would be to wait for that sender's link.
fn Cluster.is_late(self, packet: Packet) -> Bool {
  packet.payload > 0
    and @coordinator.declared_at.get(packet.from) is some(declared_at)
    and declared_at <= packet.reached_network_at
}

// How many happenings on the agenda come under each rule, so that `settle` needn't search it.
type Backlog { always_awaited: Int = 0, by_server: List<Int> }

fn Backlog.new(servers: Size) -> Backlog { Backlog { by_server: List.filled(servers, 0) } }

fn Backlog.of_server(self, server: NodeId) -> Int { @by_server[Int(server) - 1] }

fn Backlog.count(edit self, rule: SettleRule, change: Int) {
  match rule {
    :ignore => {}
    :always_wait => @always_awaited += change
    :wait_while_alive(server) => @by_server[Int(server) - 1] += change
  }
}
