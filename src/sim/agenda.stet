// What's due to happen, and in which order. A tick comes before all else that's due at its time.
part of cluster

type Happening =
  | resend(Packet)
  | left_link(Packet)
  | left_rack(Packet)
  | reached_rack(Packet)
  | reached_link(Packet)
  | delivery(Packet)
  | task_done(server: NodeId, task: Task)
  | end_of_isolation

// `order` breaks ties, in the order of scheduling.
data Scheduled { at: Duration, order: Int, happening: Happening }

fn is_earlier(a: Scheduled, b: Scheduled) -> Bool { (a.at, a.order) < (b.at, b.order) }

fn Cluster.schedule(edit self, at: Duration, take happening: Happening) {
  @backlog.count(@settle_rule(happening), 1)
  @scheduled += 1
  @agenda.push(Scheduled { at, order: @scheduled, happening }, is_earlier)
}

pub fn Cluster.run_for(edit self, length: Duration) {
  end = @now + length
  while @next_time() <= end { @step() }
  @now = end
}

fn Cluster.next_time(self) -> Duration { min(@agenda.peek()?.at else @next_tick, @next_tick) }

fn Cluster.step(edit self) {
  @now = @next_time()
  if @now == @next_tick { return @tick() }

  next = @agenda.pop(is_earlier) else panic("something comes before the next tick")
  @backlog.count(@settle_rule(next.happening), -1)
  match take next.happening {
    :resend(packet) => @send(packet)
    :left_link(packet) => @leave_rack(packet)
    :left_rack(packet) => @cross_network(packet)
    :reached_rack(packet) => @enter_rack(packet)
    :reached_link(packet) => @enter_link(packet)
    :delivery(packet) => @deliver(packet)
    :task_done(server, task) => @notify(server, :done(task))
    :end_of_isolation => {}
  }
}
