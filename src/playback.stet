// Plays a script's actions on a cluster.
import ./node/protocol { SegmentId }
import ./script { Script, ScriptError, Step }
import ./sim/cluster { Cluster, Reading }

pub data Read { at: Duration, table_name: Text, key: Int, reading: Reading }

pub data Playback { cluster: Cluster, reads: List<Read> = [] }

// Returns the cluster once it has settled.
pub fn play(script: Script) -> Playback {
  var playback = Playback { cluster: Cluster(script.config) }
  for step in script.steps { playback.perform(step) }
  playback.cluster.settle()
  playback
}

pub fn Playback.is_all_open(self) -> Bool {
  roster = @cluster.coordinator.roster
  not roster.dead.any(server => roster.is_unrecovered(server))
}

fn Playback.perform(edit self, step: Step) {
  match step.action {
    :write(target, keys, value) => {
      rows = List.filled_by(keys.last - keys.first + 1, offset => target.row(keys.first + offset))
      @cluster.write(rows, value)
    }
    :read(source, key) => {
      reading = @cluster.read(source.row(key))
      @reads.push(Read { at: @cluster.now, table_name: source.name, key, reading })
    }
    :wait(length) => @cluster.run_for(length)
    :settle => @cluster.settle()
    :crash(servers) => for server in servers.ids() { @cluster.crash(server) }
    :crash_rack(rack) => @cluster.crash_rack(rack)
    :isolate(servers, length) => for server in servers.ids() { @cluster.isolate(server, length) }
    :isolate_rack(rack, length) => @cluster.isolate_rack(rack, length)
    :damage(damage, target, owner, copies) => {
      number = match target {
        :head => @cluster.machine(owner).server.log_head()
        :segment(named) => named
      }

      if @cluster.damage(SegmentId { owner, number }, damage, copies) == 0 {
        message = "no running peer has a good copy of segment {number} of server {owner}"
        fail ScriptError { line: step.line, message }
      }
    }
  }
}
