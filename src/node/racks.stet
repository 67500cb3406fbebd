// Which rack each server is in. That never changes, and every node knows it.
import ./roster { NodeId }

// Racks are numbered from 0, in the order first named.
pub type RackId = Size

pub type Racks { pub readonly count: Size, by_server: List<RackId> }
  claim every rack in @by_server { rack < @count }

// `members` has each rack's servers. Either there are no racks, or each server is in exactly one.
pub fn Racks.new(members: [List<NodeId>] = []) -> Racks {
  var by_server: List<RackId> = List.filled(members.sum(servers => servers.size), 0)
  for rack, servers in members {
    for server in servers { by_server[Int(server) - 1] = rack }
  }

  Racks { count: members.size, by_server }
}

// It's none for the coordinator, and for every node if there are no racks.
pub fn Racks.holding(self, node: NodeId) -> RackId? {
  claim if result is some(rack) { rack < @count }

  if Int(node) < 1 { none } else { @by_server.get(Int(node) - 1) }
}

test "each server is found in its rack, and the coordinator in none" {
  members: List<List<NodeId>> = [[3, 1], [2]]
  racks = Racks(members)
  expect racks.holding(1) == 0 and racks.holding(2) == 1 and racks.holding(3) == 0
  expect racks.holding(0) is none and Racks().holding(1) is none
}
