// Clients' writes and reads, which reach a server at once or not at all.
part of cluster

// Starts these writes, without waiting for them to be acknowledged.
pub fn Cluster.write(edit self, rows: [RowId], value: Value) {
  var written = Set<NodeId>()
  for row in rows {
    if @reachable_owner(row) is some(owner) {
      @results.increment(@machine(owner).server.write(row, value))
      written.add(owner)
    } else {
      @results.increment(:unavailable)
    }
  }

  for owner in written {
    var out = Outbox {}
    @machine(owner).server.advance(@now, edit out)
    @carry_out(owner, out)
  }
}

pub type Reading = unavailable | answered(owner: NodeId, entry: Entry?)

pub fn Cluster.read(self, row: RowId) -> Reading {
  owner = @reachable_owner(row) else return :unavailable
  :answered(owner, @machine(owner).server.rows.winners.get(row))
}

// Clients go by the coordinator's roster.
fn Cluster.reachable_owner(self, row: RowId) -> NodeId? {
  owner = @coordinator.roster.owner(row.tablet)
  if @coordinator.roster.dead.has(owner) or not @is_running(owner) { return none }
  if @now < @network.reachable_from(owner) { none } else { owner }
}
