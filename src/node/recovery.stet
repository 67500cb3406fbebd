// The coordinator's record of one dead server: from the census, through the heirs' jobs, to
// opening.
import ./census { Census, Inventory }
import ./plan { Share, bytes_in, tablets_in, times_dealt, times_listed }
import ./protocol { Job, JobId, Outcome }
import ./retries { LastTry }
import ./roster { NodeId, Roster }
import ./rows { TabletId }

pub type Progress =
  | queued
  | running
  | ready(replayed_at: Duration, ready_at: Duration, had_free: Size)

pub data Assignment { heir: NodeId, share: Frozen<Share>, progress: Progress = :queued }

// Why a share had to be placed again.
pub type Setback = declined(heir: NodeId) | heir_died(heir: NodeId)

pub data Findings { census: Census, sources: Frozen<List<List<NodeId>>>, at: Duration }

// The sources are the holders of each segment below the head, and there's no gap among them.
spec fn Findings.is_whole(self) -> Bool {
  @census.head is some(head)
    and @census.holders.size == head.number
    and @sources.value.size == head.number
    and every segment in 0..head.number {
      not @census.holders[segment].is_empty()
        and is_permutation(@sources.value[segment], @census.holders[segment])
    }
}

pub data Survivor { id: NodeId, free: Size }

pub type Recovery {
  pub readonly dead: NodeId,
  pub readonly findings: Findings? = none,
  pub readonly assignments: List<Assignment> = [],
  pub readonly setbacks: List<Setback> = [],
  // The segments that no peer listed, or that no living holder could deliver. The report's
  // "Missing" can name more.
  pub readonly unobtainable: Set<Size> = Set(),
  // The shares that wait for an heir.
  pub readonly unplaced: List<Share> = [],
  pub readonly last_try: LastTry = LastTry(),
  pub readonly is_open: Bool = false,
  pub readonly changed_at: Duration,
  inventories: Map<NodeId, Inventory> = Map(),
  // What the dead server owned when its whole log was found.
  pub readonly estate: ProofOnly<Set<TabletId>> = proof_only(Set()),
}
  // There's nothing to give out, and nothing opens, until the whole log has been found.
  claim if @is_open or not @assignments.is_empty() or not @unplaced.is_empty() {
    @findings is some(findings) and findings.is_whole()
  }
  claim if @findings is some(findings) and findings.census.plan() is not none {
    findings.is_whole()
  }

  // Each tablet of the estate is either waiting for an heir or with exactly one, and no other is.
  claim every id: TabletId {
    times_dealt(@unplaced, id) + times_assigned(@assignments, id) == Int(@estate.has(id))
  }

  // Only placing adds to what an heir has been promised.
  claim every method except [try_placing] {
    every heir: NodeId { @promised_to(heir) <= (old self).promised_to(heir) }
  }

spec fn times_assigned(assignments: [Assignment], id: TabletId) -> Int {
  assignments.sum(each => times_listed(each.share.tablets, id))
}

// The record is true of this roster. Until the tables open, the tablets that are being divided are
// just those that the dead server owns, and every heir lives. Afterwards, it owns none.
pub spec fn Recovery.agrees_with(self, roster: Roster) -> Bool {
  if not roster.dead.has(@dead) { return false }
  if @is_open {
    return every id: TabletId { not roster.owns(@dead, id) }
  }

  (every each in @assignments { not roster.dead.has(each.heir) })
    and if @findings is some(findings) and findings.census.plan() is not none {
      every id: TabletId { @estate.has(id) == roster.owns(@dead, id) }
    } else {
      every id: TabletId { not @estate.has(id) }
    }
}

// The bytes that this heir has been given here, and may yet take. A share that's still queued when
// a segment turns out to be unobtainable is never offered.
pub spec fn Recovery.promised_to(self, heir: NodeId) -> Int {
  opaque

  claim result >= 0

  due_to(@assignments, @unobtainable.is_empty(), heir)
}

pub spec fn due_to(assignments: [Assignment], can_open: Bool, heir: NodeId) -> Int {
  assignments.sum(each => {
    is_due = match each.progress {
      :queued => can_open
      :running => true
      :ready(_, _, _) => false
    }

    if is_due and each.heir == heir { bytes_in(each.share.tablets) } else { 0 }
  })
}

pub spec fn room_of(survivors: [Survivor], id: NodeId) -> Int {
  survivors.sum(survivor => if survivor.id == id { survivor.free } else { 0 })
}

pub fn Recovery.new(dead: NodeId, now: Duration) -> Recovery {
  claim every heir: NodeId { result.promised_to(heir) == 0 }

  Recovery { dead, changed_at: now }
}

pub fn Recovery.add_inventory(edit self, inventory: Inventory) {
  if @findings is none { @inventories[inventory.holder] = inventory }
}

// Waits for every living peer. One that hasn't answered may not know of the death, and so may still
// be confirming the dead server's writes.
pub fn Recovery.is_census_due(self, roster: Roster) -> Bool {
  @findings is none and @inventories.size >= roster.living.size
}

pub fn Recovery.try_census(edit self, roster: Roster, now: Duration) {
  claim if (old self).agrees_with(roster) { @agrees_with(roster) }

  if not @is_census_due(roster) { return }

  census = Census(replace(edit @inventories, Map()).values())
  @unobtainable.extend(census.unlisted())
  if census.plan() is some(plan) {
    owned = roster.tablets_of(@dead)
    @unplaced = plan.amended(owned)
    @estate = proof_only(owned)
  }

  @findings = Findings { census, sources: Frozen.of(census.sources()), at: now }
  @changed_at = now
}

pub fn Recovery.needs_heirs(self) -> Bool { not @unplaced.is_empty() and @unobtainable.is_empty() }

// The tablets that have no heir.
pub fn Recovery.waiting(self) -> Share { Share { tablets: tablets_in(@unplaced) } }

// A share that waits for an heir needs the whole log again, and holders may have died since the
// census.
pub fn Recovery.note_lost_segments(edit self, roster: Roster) {
  claim if (old self).agrees_with(roster) { @agrees_with(roster) }

  if not @needs_heirs() { return }
  findings = @findings else panic("shares wait for heirs only after the census")
  for segment, holders in findings.census.holders {
    if holders.all(holder => roster.dead.has(holder)) { @unobtainable.add(segment) }
  }
}

// Places all of the waiting shares or none, so that tables that can't open don't use memory up.
pub fn Recovery.try_placing(edit self, survivors: [Survivor]) {
  proved require @needs_heirs()
  claim every each in @assignments {
    (old @assignments).has(each) or survivors.any(survivor => survivor.id == each.heir)
  }

  claim every heir: NodeId {
    @promised_to(heir) <= (old self).promised_to(heir) + room_of(survivors, heir)
  }

  given = @last_try.place_all(@unplaced, survivors.map(survivor => survivor.free)) else return
  @unplaced = []
  for at, share in given {
    invariant every heir: NodeId {
      due_to(@assignments, true, heir)
        <= due_to(old @assignments, true, heir) + room_of(survivors[..at], heir)
    }

    invariant every id: TabletId {
      times_assigned(@assignments, id)
        == times_assigned(old @assignments, id) + times_dealt(given[..at], id)
    }

    if share.tablets.is_empty() { continue }
    @assignments.push(Assignment { heir: survivors[at].id, share: Frozen.of(share) })
  }
}

pub fn Recovery.start_job(edit self, assignment: Int, id: JobId) -> Job {
  proved require @unobtainable.is_empty() and @assignments.get(assignment)?.progress == :queued

  // The heir is sent to the holders of every segment that the census found.
  claim @findings is some(found) and found.is_whole() and identical(result.sources, found.sources)
  claim result.id == id and result.dead == @dead
  claim identical(result.share, @assignments[assignment].share)

  findings = @findings else panic("shares are placed after the census")
  @assignments[assignment].progress = :running
  Job { id, dead: @dead, share: @assignments[assignment].share, sources: findings.sources }
}

pub fn Recovery.end_job(edit self, heir: NodeId, outcome: Outcome, now: Duration) {
  at = @assignments.find_where(each => each.heir == heir and each.progress is :running) else {
    panic("the coordinator only ends a job that's running")
  }

  @changed_at = now
  match outcome {
    :ready(replayed_at, had_free) => @assignments[at].progress = :ready(replayed_at, now, had_free)
    :declined => @take_back(at, :declined(heir))
    :lacking(segments) => {
      @unobtainable.extend(segments)
      @unplaced.push(@assignments.remove(at).share.value)
    }
  }
}

// Until the tables open, even a finished share is recovered again from the first server's log.
pub fn Recovery.forget(edit self, server: NodeId, now: Duration) {
  claim @is_open
    or every each in @assignments { each.heir != server and (old @assignments).has(each) }

  if @is_open { return }
  @inventories.swap_remove(server)
  while @assignments.find_where(each => each.heir == server) is some(at) {
    @take_back(at, :heir_died(server))
    @changed_at = now
  }
}

pub spec fn is_given(assignments: [Assignment], heir: NodeId, id: TabletId) -> Bool {
  any each in assignments {
    each.heir == heir and times_listed(each.share.tablets, id) > 0
  }
}

// Hands every tablet to its heir, if the whole recovery is done.
pub fn Recovery.try_opening(edit self, edit roster: Roster, now: Duration) {
  claim @is_open
    == (old @is_open
      or (@findings is some(findings)
        and findings.census.plan() is not none
        and @unobtainable.is_empty()
        and @unplaced.is_empty()
        and every each in @assignments { each.progress is :ready(_, _, _) }))
  claim (@is_open and not old @is_open) or identical(roster, old roster)
  claim identical(roster.dead, old roster.dead) and roster.living == old roster.living
  claim if (old self).agrees_with(old roster) { @agrees_with(roster) }

  // Each tablet goes to the heir that replayed it, none is left out, and no other tablet moves.
  claim if @is_open and not old @is_open {
    every server: NodeId {
      every id: TabletId {
        roster.owns(server, id)
          == if @estate.has(id) {
            is_given(@assignments, server, id)
          } else {
            (old roster).owns(server, id)
          }
      }
    }
  }

  if @is_open or not @unobtainable.is_empty() or not @unplaced.is_empty() { return }
  if not @assignments.all(each => each.progress is :ready(_, _, _)) { return }
  findings = @findings else return
  if findings.census.plan() is none { return }

  hand_over_all(@assignments, edit roster)
  @is_open = true
  @changed_at = now
}

fn hand_over_all(assignments: [Assignment], edit roster: Roster) {
  proved require every id: TabletId { times_assigned(assignments, id) <= 1 }
  claim is_handed_over(assignments, old roster, roster)

  for done, each in assignments {
    invariant is_handed_over(assignments[..done], old roster, roster)

    hand_over_share(each.share.value, each.heir, edit roster)
  }
}

spec fn is_handed_over(assignments: [Assignment], before: Roster, after: Roster) -> Bool {
  every server: NodeId {
    every id: TabletId {
      after.owns(server, id)
        == if times_assigned(assignments, id) > 0 {
          is_given(assignments, server, id)
        } else {
          before.owns(server, id)
        }
    }
  }
}

fn hand_over_share(share: Share, heir: NodeId, edit roster: Roster) {
  claim every server: NodeId {
    every id: TabletId {
      roster.owns(server, id)
        == if times_listed(share.tablets, id) > 0 {
          server == heir
        } else {
          (old roster).owns(server, id)
        }
    }
  }

  for tablet in share.tablets { roster.hand_over(tablet.id, heir) }
}

fn Recovery.take_back(edit self, assignment: Int, setback: Setback) {
  @unplaced.push(@assignments.remove(assignment).share.value)
  @setbacks.push(setback)
}
