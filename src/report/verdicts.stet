// Decides how a recovery has ended, and which segments are missing. deaths.stet words it.
import /src/node/census { Census }
import /src/node/protocol { SegmentId }
import /src/node/recovery { Recovery }
import /src/sim/cluster { Cluster }

pub type Verdict = recovered | incomplete_log | no_server_left | lack_of_memory

// `missing` has the segments that the report prints as "Missing".
pub data Judgment { verdict: Verdict, missing: Set<Size> }

pub fn judge(cluster: Cluster, recovery: Recovery, census: Census) -> Judgment {
  missing = missing_segments(cluster, recovery, census)
  is_log_whole = census.head is not none and missing.is_empty()
  has_survivors = not cluster.coordinator.roster.living.is_empty()
  Judgment { verdict: verdict_on(recovery.is_open, is_log_whole, has_survivors), missing }
}

table verdict_on(is_open: Bool, is_log_whole: Bool, has_survivors: Bool) -> Verdict {
  true  | _     | _     => :recovered
  false | false | _     => :incomplete_log
  false | true  | false => :no_server_left
  false | true  | true  => :lack_of_memory
}

// A recovery that fails stops looking, so to the segments that it found unobtainable, this adds the
// others of which no good copy is left. No peer takes a copy of a dead server's segment after the
// census, so that has all of the holders.
fn missing_segments(cluster: Cluster, recovery: Recovery, census: Census) -> Set<Size> {
  if recovery.is_open { return Set() }

  var missing = copy recovery.unobtainable
  for number, holders in census.holders {
    segment = SegmentId { owner: recovery.dead, number }
    living = holders.filter(holder => not cluster.coordinator.roster.dead.has(holder))
    if not living.any(holder => cluster.machine(holder).server.has_good_copy(segment)) {
      missing.add(number)
    }
  }

  missing
}
