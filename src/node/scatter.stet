// A server's own log, which it cuts into numbered segments and scatters over random peers.
//
// Writing a segment takes two steps, and each waits for all of its holders. First the next segment
// is stored as the new head. Then the old head is sealed with its entries. So a peer that still has
// a segment as a head knows that no write in it, or after it, was ever acknowledged.
import random
import ./plan { Plan, Tablet }
import ./protocol { Outbox, Replica }
import ./roster { NodeId, Roster }
import ./rows { Entry, TabletId }
import ./spread { choose_holders }

pub data Policy {
  copies: Size = 3,
  // How many of those stay in the owner's rack, if there are racks.
  local: Size = 0,
  segment_bytes: Size = 8_000_000,
  // The most shares that a plan may have. With none, it has one for each peer.
  heirs: Size? = none,
}

// `awaited` has the holders that haven't confirmed the replica as it now is.
type Segment { replica: Replica, holders: List<NodeId> = [], awaited: List<NodeId> = [] }

type Stage = idle | opening(Frozen<List<Entry>>) | sealing(Frozen<List<Entry>>)

pub type ScatteredLog {
  owner: NodeId,
  policy: Policy,
  rng: random.Rng,
  segments: List<Segment> = [],
  stage: Stage = :idle,
  waiting: Deque<Entry> = Deque(),
  tablet_bytes: Map<TabletId, Size> = Map(),
  // How many entries were ever appended, and how many of those are safe with their holders.
  pub readonly appended: Int = 0,
  pub readonly durable: Int = 0,
  pub readonly entries: ProofOnly<List<Entry>> = proof_only([]),
}
  claim every segment in @segments { segment.holders.size <= @policy.copies }
  claim every segment in @segments { are_distinct_peers(segment.holders, @owner) }

// No server is there twice, and the owner isn't there at all.
spec fn are_distinct_peers(holders: [NodeId], owner: NodeId) -> Bool {
  not holders.has(owner) and holders.all_distinct(peer => peer)
}

// One of these servers lives, and would outlive the loss of the owner's rack.
spec fn any_outside(servers: [NodeId], owner: NodeId, roster: Roster) -> Bool {
  any server in servers {
    not roster.dead.has(server) and roster.racks.holding(server) != roster.racks.holding(owner)
  }
}

// The segment has a holder outside its owner's rack, unless no server lives there.
spec fn is_safe(segment: Segment, owner: NodeId, roster: Roster) -> Bool {
  any_outside(segment.holders, owner, roster) or not any_outside(roster.living, owner, roster)
}

pub fn ScatteredLog.new(owner: NodeId, policy: Policy, take rng: random.Rng) -> ScatteredLog {
  ScatteredLog { owner, policy, rng }
}

pub fn ScatteredLog.head(self) -> Size { @segments.size - 1 }

// The segment whose entries are on their way to its holders, which all later entries wait for.
pub fn ScatteredLog.sealing(self) -> Size? {
  if @stage is :sealing(_) { @head() - 1 } else { none }
}

pub fn ScatteredLog.append(edit self, entry: Entry) {
  claim @entries == old @entries + [entry]

  @entries = proof_only(@entries + [entry])
  @waiting.push_back(entry)
  @appended += 1
}

// Takes every step that needn't wait for a peer, and returns the entries that became durable.
pub fn ScatteredLog.advance(edit self, roster: Roster, edit out: Outbox) -> List<Entry> {
  if @segments.is_empty() { @open_head(roster, edit out) }

  var durable = List<Entry>()
  loop {
    head = @head()
    match copy @stage {
      :idle if not @waiting.is_empty() => {
        @stage = :opening(Frozen.of(@cut_segment()))
        @open_head(roster, edit out)
      }
      :opening(entries) if @segments[head].awaited.is_empty() => {
        @seal(head - 1, entries, edit out)
        @stage = :sealing(entries)
      }
      :sealing(entries) if @segments[head - 1].awaited.is_empty() => {
        durable.extend(entries.value)
        @durable += entries.value.size
        @stage = :idle
      }
      else => return durable
    }
  }
}

pub fn ScatteredLog.confirm(edit self, holder: NodeId, number: Size, is_sealed: Bool) {
  edit segment = @segments[number]

  // A repeated answer about the head mustn't pass for one about the sealed segment.
  if is_sealed == (segment.replica is :sealed(_)) { segment.awaited.retain(peer => peer != holder) }
}

// Makes new copies of the segments that dead peers held.
pub fn ScatteredLog.replace_dead_holders(edit self, roster: Roster, edit out: Outbox) {
  // Whoever has died, no segment is left with holders in its owner's rack alone.
  claim @segments.size == old @segments.size
  claim every number in 0..@segments.size {
    if (old @segments)[number].holders.any(
      peer => roster.racks.holding(peer) != roster.racks.holding(@owner)
    ) {
      is_safe(@segments[number], @owner, roster)
    }
  }

  for number in 0..@segments.size {
    @segments[number].holders.retain(peer => not roster.dead.has(peer))
    @segments[number].awaited.retain(peer => not roster.dead.has(peer))
    @scatter(number, roster, edit out)
  }
}

// An entry that's larger than a segment gets one to itself.
fn ScatteredLog.cut_segment(edit self) -> List<Entry> {
  var entries = List<Entry>(), room = Int(@policy.segment_bytes)
  while copy @waiting.first() is some(entry) {
    bytes = entry.value.bytes()
    if bytes > room and not entries.is_empty() { break }
    room -= bytes
    @tablet_bytes.get_or_insert(entry.row.tablet, 0) += bytes
    entries.push(entry)
    @waiting.pop_front()
  }

  entries
}

fn ScatteredLog.open_head(edit self, roster: Roster, edit out: Outbox) {
  claim @segments.size == old @segments.size + 1
  claim if @policy.copies >= 1 { is_safe(@segments[@segments.size - 1], @owner, roster) }

  peers = roster.living.size - 1
  heirs = max(min(@policy.heirs else peers, peers), 1)
  plan = Plan(@tablet_bytes.map((id, bytes) => Tablet { id, bytes }), heirs)
  @segments.push(Segment { replica: :head(Frozen.of(plan)) })
  @scatter(@head(), roster, edit out)
}

fn ScatteredLog.seal(edit self, number: Size, entries: Frozen<List<Entry>>, edit out: Outbox) {
  edit segment = @segments[number]
  segment.replica = :sealed(entries)
  segment.awaited = segment.holders
  for holder in segment.holders { out.send(holder, :store(number, segment.replica)) }
}

// Adds holders until the segment has all of its copies, or every living peer has one.
fn ScatteredLog.scatter(edit self, number: Size, roster: Roster, edit out: Outbox) {
  proved require number < @segments.size
    and every peer in @segments[number].holders { not roster.dead.has(peer) }
  claim if (old @segments)[number].holders.size < @policy.copies
      or is_safe((old @segments)[number], @owner, roster) {
    is_safe(@segments[number], @owner, roster)
  }

  // The number of copies doesn't depend on racks, or on `local`.
  spec had = (old @segments)[number].holders
  claim @segments[number].holders.size == min(
    @policy.copies,
    had.size + roster.living.count(peer => peer != @owner and not had.has(peer)),
  )

  claim @segments.size == old @segments.size
  claim every other in 0..@segments.size {
    other == number or identical(@segments[other], (old @segments)[other])
  }

  edit segment = @segments[number]
  if segment.holders.size >= @policy.copies { return }

  candidates = roster.living.filter(peer => peer != @owner and not segment.holders.has(peer))
  lacking = @policy.copies - segment.holders.size
  chosen = if roster.racks.count == 0 {
    @rng.sample(candidates, lacking)
  } else {
    // One copy is always left to be spread, or losing the owner's rack would lose the segment.
    local = min(@policy.local, @policy.copies - 1)
    choose_holders(roster.racks, @owner, segment.holders, candidates, lacking, local, edit @rng)
  }

  prove any_outside(segment.holders, @owner, roster)
    or not any_outside(roster.living, @owner, roster)
    or any_outside(chosen, @owner, roster)

  proof counted_once_is_distinct(candidates)
  prove chosen.all_distinct(peer => peer) and every peer in chosen { candidates.has(peer) }
  prove are_distinct_peers(segment.holders + chosen, @owner)
  spec before = segment.holders
  for done, peer in chosen {
    invariant segment.holders == before + chosen[..done]

    segment.holders.push(peer)
    segment.awaited.push(peer)
    out.send(peer, :store(number, segment.replica))
  }
}

proof fn counted_once_is_distinct(peers: [NodeId]) {
  require every peer in peers { peers.count(each => each == peer) == 1 }
  claim peers.all_distinct(peer => peer)
}
