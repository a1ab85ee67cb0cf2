// Puts machines that have similar packages in a package group. A peer rule can go by labels
// instead, which is in peer_rules.stet.
import sha256
import ./peer_counts

// A machine's package names, as hashes in ascending order, which are quick to compare.
pub data Packages { hashes: List<u64> }

pub fn Packages.new(names: [Text]) -> Packages {
  var hashes = names.map(name => sha256.sha256(name).be64(0) else panic("a hash has 32 bytes"))
  hashes.sort()
  hashes.dedup()
  Packages { hashes }
}

// The share of two machines' packages that both have, from 0 to 1.
fn likeness(a: Packages, b: Packages) -> F64 {
  if a == b { return 1.0 }  // This is the usual case, and covers two empty lists.
  var i = 0, j = 0, shared = 0
  while i < a.hashes.size and j < b.hashes.size {
    (left, right) = (a.hashes[i], b.hashes[j])
    if left == right { shared += 1 }
    if left <= right { i += 1 }
    if right <= left { j += 1 }
  }

  F64(shared) / F64(a.hashes.size + b.hashes.size - shared)
}

const least_likeness = 0.7

pub data Placement { group: Text, packages: Frozen<Packages> }

// Places a machine whose packages are new or have changed, in a fleet that's keyed by machine id.
// Returns the group that it joins, and the other machines that move there with it.
//
// It joins the machine that's most like it, in a group that has a quorum if it can. Similar
// machines that lack a quorum come along. Otherwise an odd machine that happened to report before
// its peers could be left alone, and never be found.
pub fn place(
  fleet: Map<Text, Placement>,
  machine_id: Str,
  packages: Packages,
  new_group: Str,
) -> (Text, List<Text>) {
  var sizes = Map<Text, Int>()
  for _, placement in fleet { sizes.increment(placement.group) }
  current = fleet.get(machine_id)?.group

  var similar = List<Neighbor>()
  for id, other in fleet {
    if id == machine_id { continue }
    share = likeness(packages, other.packages)
    if share < least_likeness { continue }
    has_quorum = sizes[other.group] >= peer_counts.quorum
    similar.push(Neighbor { id, group: other.group, has_quorum, likeness: share })
  }

  nearest = similar.max_by(it => (it.has_quorum, it.likeness, current == it.group)) else {
    if current is some(group) and sizes[group] == 1 { return (group, []) }
    return (new_group, [])
  }

  strays = similar.filter(it => not it.has_quorum and it.group != nearest.group)
  (nearest.group, strays.map(it => it.id))
}

data Neighbor { id: Text, group: Text, has_quorum: Bool, likeness: F64 }
