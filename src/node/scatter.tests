import /src/draws { random_members }
import ./helpers { Sent, entry, sent }
import ./racks { Racks }

// The log of server 1, with two copies of each segment.
type Bench { log: ScatteredLog, roster: Roster, out: Outbox = Outbox {} }

fn Bench.new(servers: Size) -> Bench {
  log = ScatteredLog(1, Policy { copies: 2, segment_bytes: 100 }, random.new(1))
  Bench { log, roster: Roster(servers, [1, 1]) }
}

// Confirms these stores, and returns the ones that follow.
fn Bench.answer(edit self, stores: [Sent]) -> List<Sent> {
  for store in stores {
    :store(number, replica) = store.message else panic("a log only sends stores")
    @log.confirm(store.to, number, replica is :sealed(_))
  }

  _ = @log.advance(@roster, edit @out)
  sent(edit @out)
}

// Confirms every store until the log is idle, and returns them all.
fn Bench.flush(edit self) -> List<Sent> {
  var all = List<Sent>(), stores = @answer([])
  while not stores.is_empty() {
    all.extend(stores)
    stores = @answer(stores)
  }

  all
}

test "a write is durable only after every holder has the new head, and then the entries" {
  var bench = Bench(5)
  first_heads = bench.flush()
  bench.log.append(entry(0, 1, 10))
  heads = bench.answer([])
  expect heads.size == 2 and heads.all(store => store.message is :store(1, :head(_)))
  expect bench.answer(heads[..1]).is_empty()

  seals = bench.answer(heads[1..])
  expect seals.map(store => store.to) == first_heads.map(store => store.to)
  expect seals.all(store => store.message is :store(0, :sealed(_)))
  _ = bench.answer(first_heads + seals[..1])
  expect bench.log.durable == 0
  _ = bench.answer(seals[1..])
  expect bench.log.durable == 1
}

test "each head's plan covers the segments before it" {
  var bench = Bench(5)
  for bytes in [60, 40, 1, 250] { bench.log.append(entry(bytes % 2, bytes, bytes)) }
  var planned = Map<Int, Int>()
  for store in bench.flush() {
    if store.message is :store(number, :head(plan)) {
      planned[number] = plan.shares.sum(share => share.bytes())
    }
  }

  expect planned.values() == [0, 100, 101, 351]
}

test "segments go to every peer, and never to their owner" {
  var bench = Bench(5)
  for version in 0..20 { bench.log.append(entry(0, version, 100)) }
  expect Set.of(bench.flush().map(store => Int(store.to))) == Set.of([2, 3, 4, 5])
}

test "a dead holder is replaced" {
  var bench = Bench(4)
  holders = bench.flush().map(store => store.to)
  bench.roster.declare_dead(holders[0])
  bench.log.replace_dead_holders(bench.roster, edit bench.out)
  expect bench.flush() is [store] and not holders.has(store.to)
}

test "a server with no peers still takes writes" {
  var bench = Bench(1)
  bench.log.append(entry(0, 1, 10))
  expect bench.flush().is_empty() and bench.log.durable == 1
}

test "whoever dies, every segment and head has a holder in another rack if it can" (seed: u32) {
  var rng = random.new(seed)
  servers = rng.between(2, 10)
  copies = rng.between(1, 4)
  local = if each(false, true) { rng.between(1, copies) } else { 0 }
  members = random_members(edit rng, servers)
  home = members.first_where(rack => rack.has(1)) else panic("server 1 is in a rack")
  var bench = Bench {
    log: ScatteredLog(1, Policy { copies, local, segment_bytes: 100 }, random.stream(seed, 1)),
    roster: Roster(servers, [1], Racks(members)),
  }

  for version in 1..servers {
    bench.log.append(entry(0, version, 100))
    _ = bench.flush()
    peers = bench.roster.living.filter(peer => peer != 1)
    for segment in bench.log.segments {
      expect Set.of(segment.holders).intersection(Set.of(peers)).size == min(copies, peers.size)
      expect segment.holders.any(peer => not home.has(peer))
        == peers.any(peer => not home.has(peer))

      // It has no peer twice, and all the local copies that leave one to go outside.
      expect segment.holders.size == min(copies, peers.size)
      expect segment.holders.count(peer => home.has(peer))
        >= min(min(local, copies - 1), peers.count(peer => home.has(peer)))
    }

    for peer in rng.sample(peers, rng.between(1, 2)) { bench.roster.declare_dead(peer) }
    bench.log.replace_dead_holders(bench.roster, edit bench.out)
  }
}
