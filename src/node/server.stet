// The rules that every server follows: as the owner of its tables, as a backup, and as an heir.
import random
import ./backup { Backup, Damage }
import ./memory { Memory }
import ./plan { bytes_in }
import ./protocol { Job, JobId, Message, Outbox, Outcome, SegmentId, Task }
import ./replay { Replay }
import ./roster { NodeId, Roster, coordinator_id }
import ./rows { Entry, RowId, Rows, Value, bytes_taken, total_bytes }
import ./scatter { Policy, ScatteredLog }

// A server recovers one share at a time.
type Inheritance =
  | idle
  | replaying(Replay)
  // The rebuilt rows are safe once `entries` entries of this server's log are durable.
  | logging(job: JobId, entries: Int, replayed_at: Duration)

pub type Server {
  pub readonly id: NodeId,
  pub readonly memory: Memory,
  // Only durable entries get here, so a read never sees a write that a crash could undo.
  pub readonly rows: Rows = Rows(),
  roster: Frozen<Roster>,
  log: ScatteredLog,
  backup: Backup = Backup(),
  last_version: Int = 0,
  last_job: JobId = 0,
  free_at_last_job: Size = 0,
  inheritance: Inheritance = :idle,
}
  // Its memory counts every entry of its log, and the whole of the share that it's replaying.
  claim @memory.logged == bytes_taken(@log.entries)
  claim @memory.reserved
    == if @inheritance is :replaying(replay) { bytes_in(replay.job.share.tablets) } else { 0 }

pub type Event = tick | message(from: NodeId, message: Message) | done(Task)

pub type WriteResult = accepted | unavailable | out_of_memory

pub fn Server.new(
  id: NodeId,
  capacity: Size,
  policy: Policy,
  roster: Frozen<Roster>,
  take rng: random.Rng,
) -> Server {
  Server { id, memory: Memory(capacity), roster, log: ScatteredLog(id, policy, rng) }
}

// Queues a client's write, which the next `advance` starts to scatter.
pub fn Server.write(edit self, row: RowId, value: Value) -> WriteResult {
  if @is_expelled() or @roster.owner(row.tablet) != @id { return :unavailable }
  if not @memory.allocate(value.bytes()) { return :out_of_memory }
  @last_version += 1
  @log.append(Entry { row, version: @last_version, value })
  :accepted
}

pub fn Server.handle(edit self, take event: Event, now: Duration, edit out: Outbox) {
  if @is_expelled() { return }
  match take event {
    :tick => out.send(coordinator_id, :heartbeat)
    :message(from, message) => @receive(from, message, edit out)
    :done(:load(segment)) => @backup.finish_loading(segment, edit out)
    :done(:sort(segment)) => @backup.finish_sorting(segment, edit out)
    :done(:replay(piece)) => if edit @inheritance is :replaying(replay) { replay.apply(piece) }
  }

  @advance(now, edit out)
}

// Takes every step that needn't wait for another event.
pub fn Server.advance(edit self, now: Duration, edit out: Outbox) {
  if @is_expelled() { return }
  if @inheritance is :replaying(replay) and replay.is_over() { @end_replay(now, edit out) }

  durable = @log.advance(@roster.value, edit out)
  @rows.replay(durable)

  // The other entries are inherited ones, whose tablets haven't been handed over yet.
  out.acknowledge(durable.filter(entry => @roster.owner(entry.row.tablet) == @id))

  if @inheritance is :logging(job, entries, replayed_at) and @log.durable >= entries {
    @report(job, :ready(replayed_at, @free_at_last_job), edit out)
    @inheritance = :idle
  }
}

pub fn Server.log_head(self) -> Size { @log.head() }

pub fn Server.sealing(self) -> Size? { @log.sealing() }

// It has replayed a share, and its job now waits for its log.
pub fn Server.is_logging_share(self) -> Bool { @inheritance is :logging(_, _, _) }

pub fn Server.has_good_copy(self, segment: SegmentId) -> Bool { @backup.has_good_copy(segment) }

// The bytes of this server's good copies of those owners' logs.
pub fn Server.good_bytes_held(self, is_counted: fn(NodeId) -> Bool) -> i128 {
  @backup.good_bytes(is_counted)
}

// For scripted faults. Returns false unless this server has a copy whose damage so far is `before`.
pub fn Server.damage(edit self, segment: SegmentId, damage: Damage, before: Damage?) -> Bool {
  @backup.damage(segment, damage, before)
}

// A server that learns that it was taken for dead stops for good.
fn Server.is_expelled(self) -> Bool { @roster.dead.has(@id) }

fn Server.receive(edit self, from: NodeId, take message: Message, edit out: Outbox) {
  // A "dead" server may still be running. Once this peer has listed what it holds of that server's
  // log, it mustn't confirm any more, or a write could be acknowledged that the recovery misses.
  if @roster.dead.has(from) { return }

  match take message {
    :roster(roster) => @adopt(roster, edit out)
    :offer(job) => @consider(job, edit out)
    :store(number, replica) => @backup.store(SegmentId { owner: from, number }, replica, edit out)
    :stored(number, is_sealed) => @log.confirm(from, number, is_sealed)
    :fetch(fetch) => @backup.fetch(from, fetch, edit out)
    :piece(piece) => if edit @inheritance is :replaying(replay) { replay.receive(piece, edit out) }
    :unreadable(job, segment) => if edit @inheritance is :replaying(replay)
        and replay.job.id == job {
      replay.retry(segment, holder => holder == from, @roster.value, edit out)
    }
    :heartbeat | :inventory(_, _, _) | :outcome(_, _, _) => panic("only the coordinator gets these")
  }
}

fn Server.adopt(edit self, roster: Frozen<Roster>, edit out: Outbox) {
  if roster.epoch <= @roster.epoch { return }
  newly_dead = roster.dead.difference(@roster.dead)
  @roster = roster
  if @is_expelled() { return }

  for dead in newly_dead.filter(server => roster.is_unrecovered(server)) {
    out.send(coordinator_id, :inventory(dead, @backup.inventory(@id, dead), @memory.unlogged()))
  }

  @backup.discard(owner => roster.dead.has(owner) and not roster.is_unrecovered(owner))
  @log.replace_dead_holders(roster.value, edit out)
  if edit @inheritance is :replaying(replay) { replay.retry_dead_holders(roster.value, edit out) }
}

// The coordinator's idea of what's free here may be out of date, so the heir has the last word.
fn Server.consider(edit self, job: Job, edit out: Outbox) {
  claim if old @inheritance is :idle and @inheritance is :replaying(_) {
    job.share.bytes() <= (old @memory).free()
      and @memory.reserved == (old @memory).reserved + job.share.bytes()
  }

  if job.id <= @last_job { return }
  if @inheritance is not :idle { panic("a server gets no offer until its last job has ended") }
  @last_job = job.id
  @free_at_last_job = @memory.free()
  if @memory.reserve(job.share.bytes()) {
    @inheritance = :replaying(Replay.start(job, @roster.value, edit out))
  } else {
    @report(job.id, :declined, edit out)
  }
}

fn Server.end_replay(edit self, now: Duration, edit out: Outbox) {
  :replaying(replay) = replace(edit @inheritance, :idle) else panic("a replay is under way")
  job = replay.job.id
  match replay.finish() {
    :rebuilt(rows) => {
      winners = rows.winners.values()
      @memory.end_replay(total_bytes(winners))
      for entry in winners {
        // Later writes to these rows have to get higher versions than the dead server gave.
        @last_version = max(@last_version, entry.version)
        @log.append(entry)
      }

      @inheritance = :logging(job, @log.appended, now)
    }
    :lacking(segments) => {
      @memory.end_replay(0)
      @report(job, :lacking(segments), edit out)
    }
  }
}

fn Server.report(self, job: JobId, take outcome: Outcome, edit out: Outbox) {
  out.send(coordinator_id, :outcome(job, outcome, @memory.unlogged()))
}
