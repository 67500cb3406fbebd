// What happens to a packet on its way: it can be delayed, lost, doubled or cut off.
import random
import /src/node/racks { RackId, Racks }
import /src/node/roster { NodeId }
import /src/node/spans { Span, Timeline }

// Never 100, so that a packet that's sent again and again gets through in the end.
pub type Percent = Int where 0 <= it <= 99

pub data Conditions {
  latency: Duration = 50us,
  // Each packet takes up to this much longer, so packets overtake each other.
  jitter: Duration = 20us,
  loss: Percent = 0,
  duplicates: Percent = 0,
}

pub type Fate = arrives(times: List<Duration>) | lost(resend_at: Duration)

pub type Network {
  conditions: Conditions,
  rng: random.Rng,
  racks: Racks,
  node_isolations: Map<NodeId, Timeline> = Map(),
  rack_isolations: Map<RackId, Timeline> = Map(),
}

pub fn Network.new(
  conditions: Conditions,
  take rng: random.Rng,
  take racks: Racks = Racks(),
) -> Network {
  Network { conditions, rng, racks }
}

// The span starts now, as in `isolate_rack`.
pub fn Network.isolate(edit self, node: NodeId, span: Span) {
  @node_isolations.get_or_insert(node, Timeline()).add(span)
}

pub fn Network.isolate_rack(edit self, rack: RackId, span: Span) {
  @rack_isolations.get_or_insert(rack, Timeline()).add(span)
}

// When the node has been isolated, alone or with its rack.
pub fn Network.isolations_of(self, node: NodeId) -> Timeline {
  var spans = List<Span>()
  if @node_isolations.get(node) is some(alone) { spans.extend(alone.spans) }
  if @racks.holding(node) is some(rack) and @rack_isolations.get(rack) is some(with_rack) {
    spans.extend(with_rack.spans)
  }

  Timeline.of(spans)
}

// When the node can be reached from outside its rack, where the clients are.
pub fn Network.reachable_from(self, node: NodeId) -> Duration {
  rack = @racks.holding(node) else return @alone_until(node)
  max(@alone_until(node), @rack_isolations.get(rack)?.end() else 0s)
}

fn Network.alone_until(self, node: NodeId) -> Duration { @node_isolations.get(node)?.end() else 0s }

pub fn Network.carry(edit self, from: NodeId, to: NodeId, now: Duration) -> Fate {
  healed_at = if @racks.holding(from) == @racks.holding(to) {
    max(@alone_until(from), @alone_until(to))
  } else {
    max(@reachable_from(from), @reachable_from(to))
  }

  if now < healed_at { return :lost(healed_at) }
  if @rng.below(100) < @conditions.loss {
    slowest_round_trip = (@conditions.latency + @conditions.jitter) * 2
    return :lost(now + slowest_round_trip + 1ms)
  }

  copies = if @rng.below(100) < @conditions.duplicates { 2 } else { 1 }
  :arrives(List.filled_by(copies, _ => now + @delay()))
}

fn Network.delay(edit self) -> Duration {
  @conditions.latency + 1us * @rng.between(0, @conditions.jitter.micros())
}
