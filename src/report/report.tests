import random
import /src/playback { play }
import /src/script { parse }

// Tables are declared in this order, and each has two tablets.
const names: List<Text> = ["c", "a", "d", "b"]

// `writes` has the sizes that were written to each tablet's one row.
data Crowded { text: Text, writes: List<List<Int>> }

// Servers 1 and 2 own the tables, and their tablets often tie. The others have little room. An heir
// may die, and a client may take some room after the recoveries have ended.
fn Crowded.new(edit rng: random.Rng) -> Crowded {
  var text = "servers 6\ncopies 5\ndisk 1kB/s\n"
  var writes = List.filled(2 * names.size, List<Int>())
  for server in 3..=6 { text += "memory {rng.between(10, 90)}B on {server}\n" }
  for name in names { text += "table {name} on {rng.between(1, 2)} tablets 2\n" }
  text += "table late on 6\n"
  for _ in 0..rng.between(4, 10) {
    (tablet, bytes) = (rng.below(writes.size), 20 * rng.between(1, 2))
    text += "write {names[tablet / 2]} {tablet % 2} {bytes}B\n"
    writes[tablet].push(bytes)
  }

  text += "settle\ncrash 1..2\nwait {rng.below(400)}ms\n"
  if rng.chance(0.5) { text += "crash {rng.between(3, 5)}\n" }
  if rng.chance(0.5) { text += "settle\nwrite late 1 5B\n" }
  Crowded { text, writes }
}

// No figure here reaches 1,000 bytes, so none is rounded.
test "a lack of memory is told with all that waits for room, and all that's free" (seed: u32) {
  var rng = random.new(seed)
  crowded = Crowded(edit rng)
  script = parse(crowded.text)
  played = play(script)
  coordinator = played.cluster.coordinator
  free = coordinator.roster.living.map(id => Int(played.cluster.machine(id).server.memory.free()))

  sections = render(played, script.tables).split_text("\n\n").list()
  for dead, recovery in coordinator.recoveries {
    section = sections.first_where(each => each.starts_with("Server {dead}:"))
      else panic("each death has a section")
    expect section.contains("for lack of memory") == not recovery.is_open
    if recovery.is_open { continue }

    var waiting = 0, largest = 0, at_fault = ""
    for tablet, sizes in crowded.writes {
      has_heir = recovery.assignments.any(each => each.share.tablets.any(its => its.id == tablet))
      if has_heir or coordinator.roster.owner(tablet) != dead { continue }

      // An heir's log has only the last version.
      bytes = if Int(dead) <= 2 { sizes.sum() } else { sizes.last_items(1).sum() }
      waiting += bytes
      if bytes > largest { (largest, at_fault) = (bytes, names[tablet / 2]) }
    }

    lines = section.lines().last_items(3)
    expect lines[0].starts_with("  No room was found for")
    expect lines[1]
      == "  Waiting for room: {waiting} B. The largest tablet has {largest} B, in table {at_fault}."
    expect lines[2]
      == "  Free on survivors: {free.sum()} B. The most on one is {free.sorted().reversed()[0]} B."
  }
}
