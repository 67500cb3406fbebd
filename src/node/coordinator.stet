// The coordinator's rules. It declares silent servers dead, and leads their recoveries.
import ./protocol { JobId, Message, Outbox }
import ./recovery { Recovery, Survivor, is_given }
import ./roster { NodeId, Roster }
import ./rows { TabletId }

data Running { job: JobId, dead: NodeId }

pub type Coordinator {
  pub readonly roster: Roster,
  pub readonly declared_at: Map<NodeId, Duration> = Map(),
  // A server that owned nothing has no recovery.
  pub readonly recoveries: Map<NodeId, Recovery> = Map(),
  timeout: Duration,
  last_heard: Map<NodeId, Duration>,
  reported_free: Map<NodeId, Size> = Map(),
  running: Map<NodeId, Running> = Map(),
  last_job: JobId = 0,
  announced_epoch: Int,
}
  claim every dead, recovery in @recoveries {
    recovery.dead == dead and recovery.agrees_with(@roster)
  }

  // No dead server's tablets are forgotten.
  claim every dead in @roster.dead {
    @recoveries.has(dead) or every id: TabletId { not @roster.owns(dead, id) }
  }

pub fn Coordinator.new(roster: Roster, timeout: Duration) -> Coordinator {
  require roster.dead.is_empty()

  last_heard = Map.of(roster.living, server => (server, 0s))
  Coordinator { roster, timeout, last_heard, announced_epoch: roster.epoch }
}

pub fn Coordinator.tick(edit self, now: Duration, edit out: Outbox) {
  silent = @roster.living.filter(server => now - @last_heard[server] >= @timeout)
  if silent.is_empty() { return }
  for server in silent { @declare_dead(server, now) }
  @advance(now, edit out)
}

pub fn Coordinator.receive(
  edit self,
  from: NodeId,
  message: Message,
  now: Duration,
  edit out: Outbox,
) {
  if @roster.dead.has(from) { return }
  match message {
    :heartbeat => @last_heard[from] = now
    :inventory(dead, inventory, free) => {
      @note_free(from, free)
      @recoveries[dead].add_inventory(inventory)
      @advance(now, edit out)
    }
    :outcome(job, outcome, free) => if copy @running.get(from) is some(running)
        and running.job == job {
      @note_free(from, free)
      @running.swap_remove(from)
      @recoveries[running.dead].end_job(from, outcome, now)
      @advance(now, edit out)
    }
    else => panic("only servers get the other messages")
  }
}

// The dead server whose share this heir is working on.
pub fn Coordinator.inheriting_from(self, heir: NodeId) -> NodeId? { @running.get(heir)?.dead }

// Reports can arrive out of order, but the figure never rises, so the lowest is the latest.
fn Coordinator.note_free(edit self, server: NodeId, free: Size) {
  edit reported = @reported_free.get_or_insert(server, free)
  reported = min(reported, free)
}

fn Coordinator.declare_dead(edit self, server: NodeId, now: Duration) {
  @roster.declare_dead(server)
  @declared_at[server] = now
  @running.swap_remove(server)
  for _, edit recovery in @recoveries { recovery.forget(server, now) }
  if not @roster.tablets_of(server).is_empty() { @recoveries[server] = Recovery(server, now) }
}

fn Coordinator.advance(edit self, now: Duration, edit out: Outbox) {
  for dead in @recoveries.keys() {
    if @recoveries[dead].is_open { continue }
    @recoveries[dead].try_census(@roster, now)
    @try_placing(dead)
    if @recoveries[dead].missing.is_empty() { @offer_jobs(dead, edit out) }
    @try_opening(dead, now)
  }

  if @announced_epoch < @roster.epoch {
    @announced_epoch = @roster.epoch
    roster = Frozen.of(@roster)

    // The dead are told too, in case they were only out of reach.
    for server in roster.living + roster.dead.keys() { out.send(server, :roster(roster)) }
  }
}

fn Coordinator.try_placing(edit self, dead: NodeId) {
  if @recoveries[dead].needs_heirs() { @recoveries[dead].try_placing(@survivors()) }
}

fn Coordinator.try_opening(edit self, dead: NodeId, now: Duration) {
  // Only the dead server's tablets move, and only when they all do, each to a living heir that's
  // ready with it.
  claim every server: NodeId {
    every id: TabletId {
      @roster.owns(server, id)
        == if @recoveries[dead].is_open and (old @roster).owns(dead, id) {
          is_given(@recoveries[dead].assignments, server, id)
        } else {
          (old @roster).owns(server, id)
        }
    }
  }

  @recoveries[dead].try_opening(edit @roster, now)
}

// Each survivor's free bytes, less what it has been promised. Those with the least to do come
// first, and among them those with the most room.
fn Coordinator.survivors(self) -> List<Survivor> {
  claim every survivor in result { @roster.living.has(survivor.id) }

  var promised = Map.of(@roster.living, server => (server, 0))
  for _, recovery in @recoveries {
    for each in recovery.assignments {
      is_due =
        each.progress is :running or (each.progress is :queued and recovery.missing.is_empty())
      if is_due { promised[each.heir] += each.share.bytes() }
    }
  }

  // A survivor can have less than it was promised, if clients have written to it since.
  survivors =
    @roster.living.map(id => Survivor { id, free: max(@reported_free[id] - promised[id], 0) })
  survivors.sorted_by(survivor => (promised[survivor.id], -survivor.free))
}

fn Coordinator.offer_jobs(edit self, dead: NodeId, edit out: Outbox) {
  edit recovery = @recoveries[dead]
  for at in 0..recovery.assignments.size {
    heir = recovery.assignments[at].heir
    if recovery.assignments[at].progress is not :queued or @running.has(heir) { continue }
    @last_job += 1
    @running[heir] = Running { job: @last_job, dead }
    out.send(heir, :offer(recovery.start_job(at, @last_job)))
  }
}
