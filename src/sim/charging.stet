// Which recovery each piece of a device's work is charged to. The report finds a recovery's
// bottleneck by that, and the run itself doesn't depend on it.
part of cluster

fn Cluster.task_purpose(self, server: NodeId, task: Task) -> Purpose {
  match task {
    :load(segment) | :sort(segment) => :recovery(segment.owner)
    :replay(_) => @job_purpose(server)
  }
}

// A job waits for its heir's new segments only once it has replayed, and never for new copies of
// old ones.
fn Cluster.packet_purpose(self, packet: Packet) -> Purpose {
  :store(number, _) = packet.message else return @job_purpose(packet.to)
  sender = @machine(packet.from).server
  if sender.sealing() != number { return :other }
  if sender.is_logging_share() { @job_purpose(packet.from) } else { :log(packet.from) }
}

fn Cluster.job_purpose(self, heir: NodeId) -> Purpose {
  if @coordinator.inheriting_from(heir) is some(dead) { :recovery(dead) } else { :other }
}

// An heir's log is written in order, so its replayed rows wait for a segment that's on its way.
fn Cluster.charge_log_to_job(edit self, heir: NodeId) {
  if @machine(heir).server.sealing() is none { return }
  (purpose, now) = (@job_purpose(heir), @now)
  @machine(heir).device(:link_out).charge_queued(:log(heir), purpose, now)
  for edit machine in @machines {
    machine.device(:link_in).charge_queued(:log(heir), purpose, now)
  }

  for _, edit uplink in @uplinks { uplink.charge_queued(:log(heir), purpose, now) }
}
