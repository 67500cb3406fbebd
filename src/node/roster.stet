// Who is alive, and who owns each tablet. The coordinator decides, and every server gets a copy.
import ./racks { Racks }
import ./rows { TabletId }

// Servers are numbered from 1.
pub type NodeId = distinct Int

pub const coordinator_id: NodeId = 0

pub type Roster {
  // This rises with each change, so that a roster that arrives late can be ignored.
  pub readonly epoch: Int = 0,
  pub readonly living: List<NodeId>,
  // The dead never return, even if they were only out of reach.
  pub readonly dead: Set<NodeId> = Set(),
  pub readonly racks: Racks,
  owners: List<NodeId>,
  tablet_counts: Map<NodeId, Int>,
}
  claim every server: NodeId {
    (@tablet_counts.get(server) else 0) == @owners.count(owner => owner == server)
  }

  claim every server in @living { not @dead.has(server) }
  claim every server: NodeId { @living.count(each => each == server) <= 1 }

// `owners` has the first owner of each tablet.
pub fn Roster.new(servers: Size, take owners: List<NodeId>, take racks: Racks = Racks()) -> Roster {
  var tablet_counts = Map<NodeId, Int>()
  for owner in owners { tablet_counts.increment(owner) }
  living = List.filled_by(servers, index => NodeId(index + 1))
  Roster { living, racks, owners, tablet_counts }
}

pub fn Roster.owner(self, tablet: TabletId) -> NodeId { @owners[tablet] }

pub spec fn Roster.owns(self, server: NodeId, tablet: TabletId) -> Bool {
  tablet < @owners.size and @owners[tablet] == server
}

pub fn Roster.tablets_of(self, server: NodeId) -> Set<TabletId> {
  claim every tablet: TabletId { result.has(tablet) == @owns(server, tablet) }

  var tablets = Set<TabletId>()
  for tablet, owner in @owners {
    if owner == server { tablets.add(tablet) }
  }

  tablets
}

// It's dead, and its tablets haven't been handed over.
pub fn Roster.is_unrecovered(self, server: NodeId) -> Bool {
  claim result == (@dead.has(server) and @owners.has(server))

  @dead.has(server) and (@tablet_counts.get(server) else 0) > 0
}

pub fn Roster.declare_dead(edit self, server: NodeId) {
  claim every other: NodeId {
    @dead.has(other) == (other == server or (old @dead).has(other))
  }

  claim @owners == old @owners

  @living.retain(other => other != server)
  @dead.add(server)
  @epoch += 1
}

pub fn Roster.hand_over(edit self, tablet: TabletId, heir: NodeId) {
  claim every server: NodeId {
    every id: TabletId {
      @owns(server, id) == if id == tablet { server == heir } else { (old self).owns(server, id) }
    }
  }

  @tablet_counts[@owners[tablet]] -= 1
  @tablet_counts.increment(heir)
  @owners[tablet] = heir
  @epoch += 1
}

test "a dead server owns its tablets until they're handed over" {
  var roster = Roster(3, [1, 2, 1])
  roster.declare_dead(1)
  expect roster.living == [2, 3]
  expect roster.tablets_of(1).keys() == [0, 2]
  expect roster.is_unrecovered(1) and not roster.is_unrecovered(2)
  roster.hand_over(0, 3)
  expect roster.owner(0) == 3 and roster.epoch == 2 and roster.is_unrecovered(1)
  roster.hand_over(2, 3)
  expect not roster.is_unrecovered(1)
}
