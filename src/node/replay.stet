// An heir's replay of its share. It asks for its piece of every segment at once, since it has
// reserved room for them all, and replays the pieces in whatever order they come.
import ./protocol { Fetch, Job, Outbox, Piece, SegmentId }
import ./roster { NodeId, Roster }
import ./rows { Rows, total_bytes }

// `source` is a position in the segment's list of holders.
type Progress = asking(source: Size) | received | replayed | unobtainable

pub type Replay {
  pub readonly job: Job,
  progress: List<Progress>,
  // How many segments are replayed or unobtainable.
  settled: Int,
  rows: Rows,
  pub readonly pieces: ProofOnly<List<Piece>> = proof_only([]),
}
  claim every segment in 0..@progress.size {
    if @progress[segment] is :replayed { @pieces.any(piece => piece.segment == segment) }
  }

  claim @progress.size == @job.sources.value.size
  claim @rows.replayed == @pieces.flat_map(piece => piece.entries)
  claim every piece in @pieces { piece.job == @job.id }

pub type Ending = rebuilt(Rows) | lacking(segments: List<Size>)

pub fn Replay.start(job: Job, roster: Roster, edit out: Outbox) -> Replay {
  var progress = List<Progress>()
  for segment in 0..job.sources.value.size { progress.push(ask(job, segment, 0, roster, edit out)) }
  Replay { job, progress, settled: progress.count(each => each is :unobtainable), rows: Rows() }
}

// Asks the first living holder from position `first` on.
fn ask(job: Job, number: Size, first: Size, roster: Roster, edit out: Outbox) -> Progress {
  claim result is not :replayed
  claim every effect in out.effects[old out.effects.size..] {
    effect is :send(_, :fetch(fetch))
      and fetch.job == job.id
      and fetch.segment == SegmentId { owner: job.dead, number }
      and identical(fetch.share, job.share)
  }

  holders = job.sources.value[number]
  for source in first..holders.size {
    if roster.dead.has(holders[source]) { continue }
    segment = SegmentId { owner: job.dead, number }
    out.send(holders[source], :fetch(Fetch { job: job.id, segment, share: job.share }))
    return :asking(source)
  }

  :unobtainable
}

pub fn Replay.receive(edit self, take piece: Piece, edit out: Outbox) {
  if piece.job != @job.id or @progress[piece.segment] is not :asking(_) { return }
  @progress[piece.segment] = :received
  bytes = total_bytes(piece.entries)
  out.work(:replay(piece), bytes)
}

pub fn Replay.apply(edit self, piece: Piece) {
  require piece.job == @job.id

  @rows.replay(piece.entries)
  @pieces = proof_only(@pieces + [piece])
  @progress[piece.segment] = :replayed
  @settled += 1
}

// Turns to the segment's next holder, if the one that it waits for has failed.
pub fn Replay.retry(
  edit self,
  segment: Size,
  has_failed: fn(NodeId) -> Bool,
  roster: Roster,
  edit out: Outbox,
) {
  :asking(source) = @progress[segment] else return
  if not has_failed(@job.sources.value[segment][source]) { return }
  @progress[segment] = ask(@job, segment, source + 1, roster, edit out)
  if @progress[segment] is :unobtainable { @settled += 1 }
}

pub fn Replay.retry_dead_holders(edit self, roster: Roster, edit out: Outbox) {
  for segment in 0..@progress.size {
    @retry(segment, holder => roster.dead.has(holder), roster, edit out)
  }
}

pub fn Replay.is_over(self) -> Bool { @settled == @progress.size }

pub fn Replay.finish(take self) -> Ending {
  // Rows leave a replay only if they were built from a piece of every segment.
  claim if result is :rebuilt(rows) {
    rows.replayed == (old @pieces).flat_map(piece => piece.entries)
      and every segment in 0..(old @job).sources.value.size {
        (old @pieces).any(piece => piece.segment == segment)
      }
  }

  claim (result is :rebuilt(_)) == (old @progress).all(each => each is :replayed)

  if @progress.all(each => each is :replayed) { return :rebuilt(take @rows) }

  var lacking = List<Size>()
  for segment, progress in @progress {
    if progress is not :replayed { lacking.push(segment) }
  }

  :lacking(lacking)
}
