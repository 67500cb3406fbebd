// What nodes say to each other, and all else that a node's rules can ask for.
//
// A message between two running nodes arrives in the end, but it may arrive twice, and in any
// order.
import ./census { Inventory }
import ./plan { Plan, Share }
import ./roster { NodeId, Roster }
import ./rows { Entry }

// A peer's copy of one segment.
pub type Replica = head(Frozen<Plan>) | sealed(Frozen<List<Entry>>)

pub data SegmentId { owner: NodeId, number: Size }

// Names one attempt to recover one share. Later attempts have higher ids.
pub type JobId = distinct Int

// `sources` has the holders of each of the dead server's segments, in the order to ask them.
pub data Job { id: JobId, dead: NodeId, share: Frozen<Share>, sources: Frozen<List<List<NodeId>>> }

pub data Fetch { job: JobId, segment: SegmentId, share: Frozen<Share> }

// The entries of one segment that belong to one share.
pub data Piece { job: JobId, segment: Size, entries: List<Entry> }

// How a job ended. `ready` means that its rows are durable in the heir's own log, and says what the
// heir had free when it took the job.
pub type Outcome =
  | declined
  | ready(replayed_at: Duration, had_free: Size)
  | lacking(segments: List<Size>)

pub type Message =
  // From the coordinator to a server.
  | roster(Frozen<Roster>)
  | offer(Job)
  // From a server to the coordinator. `free` doesn't count a replay's reservation, so it never
  // rises.
  | heartbeat
  | inventory(dead: NodeId, inventory: Inventory, free: Size)
  | outcome(job: JobId, outcome: Outcome, free: Size)
  // From a server to the peers that hold its log, and their answer.
  | store(segment: Size, replica: Replica)
  | stored(segment: Size, is_sealed: Bool)
  // From an heir to the peers that hold the dead server's log, and their answers.
  | fetch(Fetch)
  | piece(Piece)
  | unreadable(job: JobId, segment: Size)

// Work that takes a server's disk or processor some time. The server gets it back when it's done.
pub type Task = load(SegmentId) | sort(SegmentId) | replay(Piece)

pub type Effect =
  | send(to: NodeId, message: Message)
  | work(task: Task, bytes: Size)
  | acknowledge(writes: List<Entry>)

// Nodes use no ports. They leave their effects here, for the simulator to carry out.
pub data Outbox { effects: List<Effect> = [] }

pub fn Outbox.send(edit self, to: NodeId, take message: Message) {
  @effects.push(:send(to, message))
}

pub fn Outbox.work(edit self, take task: Task, bytes: Size) { @effects.push(:work(task, bytes)) }

pub fn Outbox.acknowledge(edit self, take writes: List<Entry>) {
  if not writes.is_empty() { @effects.push(:acknowledge(writes)) }
}
