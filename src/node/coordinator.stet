// The coordinator's rules. It declares silent servers dead, and leads their recoveries.
import ./protocol { JobId, Message, Outbox }
import ./recovery { Recovery, Survivor, due_to, is_given, room_of }
import ./retries { worth_placing }
import ./roster { NodeId, Roster }
import ./rows { TabletId }
import ./spans { Span, Timeline }

data Running { job: JobId, dead: NodeId }

// When one recovery has waited for others. A wait that hasn't ended yet began at `since`.
data Waits { ended: Timeline = Timeline(), since: Duration? = none }

pub type Coordinator {
  pub readonly roster: Roster,
  pub readonly declared_at: Map<NodeId, Duration> = Map(),
  // A server that owned nothing has no recovery.
  pub readonly recoveries: Map<NodeId, Recovery> = Map(),
  timeout: Duration,
  last_heard: Map<NodeId, Duration>,
  reported_free: Map<NodeId, Size> = Map(),
  running: Map<NodeId, Running> = Map(),
  waits: Map<NodeId, Waits> = Map(),
  last_job: JobId = 0,
  announced_epoch: Int,
}
  claim every dead, recovery in @recoveries {
    recovery.dead == dead and recovery.agrees_with(@roster)
  }

  // No dead server's tablets are forgotten.
  claim every dead in @roster.dead {
    @recoveries.has(dead) or every id: TabletId { not @roster.owns(dead, id) }
  }

  // A server loses a tablet only after its death, and then it has lost them all.
  claim every method { only_the_dead_lose(old @roster, @roster) }

  // A survivor is promised more only if its shares of all recoveries then fit in the least that it
  // has reported free.
  claim every method {
    every server: NodeId {
      promised_in(@recoveries, server)
        <= max(promised_in(old @recoveries, server), @reported_free.get(server) else 0)
    }
  }

  // No report is forgotten in favor of a higher one.
  claim every method {
    every server, free in old @reported_free { @has_at_most(server, free) }
  }

spec fn only_the_dead_lose(before: Roster, after: Roster) -> Bool {
  every server: NodeId {
    every id: TabletId {
      if before.owns(server, id) and not after.owns(server, id) {
        after.dead.has(server) and every other: TabletId { not after.owns(server, other) }
      }
    }
  }
}

spec fn the_dead_gain_nothing(before: Roster, after: Roster) -> Bool {
  every server in before.dead {
    after.dead.has(server) and every id: TabletId {
      if after.owns(server, id) { before.owns(server, id) }
    }
  }
}

spec fn Coordinator.has_at_most(self, server: NodeId, free: Int) -> Bool {
  @reported_free.get(server) is some(noted) and noted <= free
}

// The free bytes that a message reports, unless it's from the dead or about a job that has ended.
spec fn Coordinator.report_in(self, from: NodeId, message: Message) -> Size? {
  if @roster.dead.has(from) { return none }
  match message {
    :inventory(_, _, free) => free
    :outcome(job, _, free) if @running.get(from)?.job == job => free
    else => none
  }
}

spec fn Coordinator.room(self, server: NodeId) -> Int {
  max((@reported_free.get(server) else 0) - promised_in(@recoveries, server), 0)
}

spec fn promised_in(recoveries: Map<NodeId, Recovery>, server: NodeId) -> Int {
  recoveries.entry_list().sum(entry => entry.value.promised_to(server))
}

spec fn promises_no_more(before: Map<NodeId, Recovery>, after: Map<NodeId, Recovery>) -> Bool {
  every server: NodeId { promised_in(after, server) <= promised_in(before, server) }
}

pub fn Coordinator.new(roster: Roster, timeout: Duration) -> Coordinator {
  require roster.dead.is_empty()

  last_heard = Map.of(roster.living, server => (server, 0s))
  Coordinator { roster, timeout, last_heard, announced_epoch: roster.epoch }
}

pub fn Coordinator.tick(edit self, now: Duration, edit out: Outbox) {
  silent = @roster.living.filter(server => now - @last_heard[server] >= @timeout)
  if silent.is_empty() { return }
  for server in silent { @declare_dead(server, now) }
  @advance(now, edit out)
}

pub fn Coordinator.receive(
  edit self,
  from: NodeId,
  message: Message,
  now: Duration,
  edit out: Outbox,
) {
  // Every report counts.
  claim if (old self).report_in(from, message) is some(free) { @has_at_most(from, free) }

  if @roster.dead.has(from) { return }
  match message {
    :heartbeat => @last_heard[from] = now
    :inventory(dead, inventory, free) => {
      @note_free(from, free)
      @recoveries[dead].add_inventory(inventory)
      if @recoveries[dead].is_census_due(@roster) { @advance(now, edit out) }
    }
    :outcome(job, outcome, free) => if copy @running.get(from) is some(running)
        and running.job == job {
      @note_free(from, free)
      @running.swap_remove(from)
      @recoveries[running.dead].end_job(from, outcome, now)
      prove promises_no_more(old @recoveries, @recoveries)
      @advance(now, edit out, freed: from)
    }
    else => panic("only servers get the other messages")
  }
}

// The dead server whose share this heir is working on.
pub fn Coordinator.inheriting_from(self, heir: NodeId) -> NodeId? { @running.get(heir)?.dead }

// When this server's recovery waited for other recoveries.
pub fn Coordinator.waits_for_others(self, dead: NodeId) -> List<Span> {
  @waits.get(dead)?.ended.spans else []
}

// Reports can arrive out of order, but the figure never rises, so the lowest is the latest.
fn Coordinator.note_free(edit self, server: NodeId, free: Size) {
  claim @reported_free.get(server) == min((old @reported_free).get(server) else free, free)
  claim every other: NodeId {
    other == server or @reported_free.get(other) == (old @reported_free).get(other)
  }

  edit reported = @reported_free.get_or_insert(server, free)
  reported = min(reported, free)
}

fn Coordinator.declare_dead(edit self, server: NodeId, now: Duration) {
  claim promises_no_more(old @recoveries, @recoveries)

  @roster.declare_dead(server)
  @declared_at[server] = now
  @running.swap_remove(server)
  for _, edit recovery in @recoveries { recovery.forget(server, now) }
  prove promises_no_more(old @recoveries, @recoveries)
  if not @roster.tablets_of(server).is_empty() { @recoveries[server] = Recovery(server, now) }
}

// `freed` is the heir whose job has just ended, if any.
fn Coordinator.advance(edit self, now: Duration, edit out: Outbox, freed: NodeId? = none) {
  claim identical(@reported_free, old @reported_free)

  // This comes first, since a recovery that lacks a segment gives up room that another may need.
  @account_for_segments(now)
  to_place = worth_placing(@recoveries, not @running.is_empty(), () => {
    @survivors().map(survivor => survivor.free)
  })

  for dead in @recoveries.keys() {
    invariant only_the_dead_lose(old @roster, @roster)
    invariant every server: NodeId {
      promised_in(@recoveries, server)
        <= max(promised_in(old @recoveries, server), @reported_free.get(server) else 0)
    }

    if @recoveries[dead].is_open { continue }
    has_new_shares = to_place.has(dead) and @try_placing(dead)
    if @is_worth_offering(has_new_shares, freed) { @offer_jobs(dead, edit out) }
    @time_waits(dead, now)
    @try_opening(dead, now)
  }

  if @announced_epoch < @roster.epoch {
    @announced_epoch = @roster.epoch
    roster = Frozen.of(@roster)

    // The dead are told too, in case they were only out of reach.
    for server in roster.living + roster.dead.keys() { out.send(server, :roster(roster)) }
  }
}

fn Coordinator.account_for_segments(edit self, now: Duration) {
  claim promises_no_more(old @recoveries, @recoveries)
  claim identical(@roster, old @roster)

  for _, edit recovery in @recoveries {
    recovery.try_census(@roster, now)
    recovery.note_lost_segments(@roster)
  }
}

// Returns whether the waiting shares got heirs.
fn Coordinator.try_placing(edit self, dead: NodeId) -> Bool {
  if not @recoveries[dead].needs_heirs() { return false }
  @recoveries[dead].try_placing(@survivors())
  not @recoveries[dead].needs_heirs()
}

fn Coordinator.try_opening(edit self, dead: NodeId, now: Duration) {
  // Only the dead server's tablets move, and only when they all do, each to the heir that was given
  // it.
  claim every server: NodeId {
    every id: TabletId {
      @roster.owns(server, id)
        == if @recoveries[dead].is_open and (old @roster).owns(dead, id) {
          is_given(@recoveries[dead].assignments, server, id)
        } else {
          (old @roster).owns(server, id)
        }
    }
  }

  claim the_dead_gain_nothing(old @roster, @roster)

  @recoveries[dead].try_opening(edit @roster, now)
}

// Each survivor's free bytes, less what it has been promised. Those with the least to do come
// first, and among them those with the most room.
fn Coordinator.survivors(self) -> List<Survivor> {
  claim every survivor in result { @roster.living.has(survivor.id) }
  claim every server: NodeId {
    room_of(result, server) == if @roster.living.has(server) { @room(server) } else { 0 }
  }

  var promised = Map.of(@roster.living, server => (server, 0))
  for _, recovery in @recoveries {
    invariant every server in @roster.living {
      promised.get(server) is some(bytes)
        and bytes + _rest.entry_list().sum(entry => entry.value.promised_to(server))
          == promised_in(@recoveries, server)
    }

    spec before = promised
    for done, each in recovery.assignments {
      invariant every server in @roster.living {
        promised.get(server) is some(bytes)
          and bytes
            == (before.get(server) else 0)
              + due_to(recovery.assignments[..done], recovery.unobtainable.is_empty(), server)
      }

      is_due =
        each.progress is :running or (each.progress is :queued and recovery.unobtainable.is_empty())
      if is_due { promised[each.heir] += each.share.bytes() }
    }
  }

  // A survivor can have less than it was promised, if clients have written to it since.
  survivors =
    @roster.living.map(id => Survivor { id, free: max(@reported_free[id] - promised[id], 0) })
  prove every server: NodeId {
    room_of(survivors, server) == if @roster.living.has(server) { @room(server) } else { 0 }
  } by {
    room_is_counted_once(@roster.living, survivors, server, @room(server))
  }

  survivors.sorted_by(survivor => (promised[survivor.id], -survivor.free))
}

proof fn room_is_counted_once(ids: [NodeId], survivors: [Survivor], server: NodeId, room: Int) {
  require survivors.size == ids.size, ids.count(each => each == server) <= 1
  require every at in 0..ids.size {
    survivors[at].id == ids[at] and (ids[at] != server or survivors[at].free == room)
  }

  claim room_of(survivors, server) == if ids.has(server) { room } else { 0 }

  if not ids.is_empty() { room_is_counted_once(ids[1..], survivors[1..], server, room) }
}

// This is only for speed, since looking through every share whenever a job ends is slow. A share
// that was queued before waits for a busy heir, unless that's the one that was just freed.
fn Coordinator.is_worth_offering(self, has_new_shares: Bool, freed: NodeId?) -> Bool {
  has_new_shares or (freed is some(heir) and not @running.has(heir))
}

fn Coordinator.offer_jobs(edit self, dead: NodeId, edit out: Outbox) {
  edit recovery = @recoveries[dead]
  if not recovery.unobtainable.is_empty() { return }

  spec before = recovery
  for at in 0..recovery.assignments.size {
    invariant every server: NodeId { recovery.promised_to(server) <= before.promised_to(server) }

    heir = recovery.assignments[at].heir
    if recovery.assignments[at].progress is not :queued or @running.has(heir) { continue }
    @last_job += 1
    @running[heir] = Running { job: @last_job, dead }
    out.send(heir, :offer(recovery.start_job(at, @last_job)))
  }
}

fn Coordinator.time_waits(edit self, dead: NodeId, now: Duration) {
  is_waiting = @is_waiting_for_others(@recoveries[dead])
  edit waits = @waits.get_or_insert(dead, Waits {})
  if is_waiting {
    waits.since = waits.since else now
  } else if waits.since.take() is some(start) {
    waits.ended.add(Span { start, end: now })
  }
}

// A share waits for an heir that has another recovery's job, or for room that only such a job could
// give back.
fn Coordinator.is_waiting_for_others(self, recovery: Recovery) -> Bool {
  if recovery.needs_heirs() and not recovery.assignments.any(each => each.progress is :running) {
    return true
  }

  recovery.assignments.any(each => {
    each.progress is :queued and @inheriting_from(each.heir) != recovery.dead
  })
}
