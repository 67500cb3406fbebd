// What nodes say to each other, and all else that a node's rules can ask for.
//
// A message between two running nodes arrives in the end, but it may arrive twice, and in any
// order.
import ./plan { Plan }
import ./roster { NodeId }
import ./rows { Entry }

// A peer's copy of one segment.
pub type Replica = head(Frozen<Plan>) | sealed(Frozen<List<Entry>>)

pub type Message =
  // From a server to the peers that hold its log, and their answer.
  | store(segment: Size, replica: Replica)
  | stored(segment: Size, is_sealed: Bool)

pub type Effect = | send(to: NodeId, message: Message)

// Nodes use no ports. They leave their effects here, for the simulator to carry out.
pub data Outbox { effects: List<Effect> = [] }

pub fn Outbox.send(edit self, to: NodeId, take message: Message) {
  @effects.push(:send(to, message))
}
