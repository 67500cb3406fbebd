// The draws that the random tests share.
import random
import ./node/roster { NodeId }
import ./sim/cluster { Rack }
import ./sim/hardware { Rate }

pub fn pick<T: Copy>(edit rng: random.Rng, choices: [T]) -> T { choices[rng.below(choices.size)] }

// Deals the servers into up to five racks, of uneven sizes and with their numbers mixed.
pub fn random_members(edit rng: random.Rng, servers: Size) -> List<List<NodeId>> {
  var members = List.filled(rng.between(1, 5), List<NodeId>())
  for server in 1..=servers {
    rack = rng.below(members.size)
    members[rack].push(NodeId(server))
  }

  members.filter(rack => not rack.is_empty())
}

// Deals the servers into racks, and gives each rack one of these uplinks.
pub fn random_racks(edit rng: random.Rng, servers: Size, uplinks: [Rate?]) -> List<Rack> {
  random_members(edit rng, servers).map(members => {
    Rack { name: "with-{members[0]}", servers: members, uplink: pick(edit rng, uplinks) }
  })
}
