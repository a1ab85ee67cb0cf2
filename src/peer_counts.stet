// Counts a machine's peers on one setting, and decides whether that makes it odd.

// Any fewer machines can't outvote one of their number.
pub const quorum = 3

// What's known of one setting on one machine.
// - `unknown`: its agent didn't report the section.
// - `awaited`: it sent the section's digest, but nobody has sent those details yet.
// - `known`: the value, which is none if the machine doesn't have the setting.
pub type Reading = unknown | awaited | known(Text?)

pub fn Reading.differs_from(self, common: Text?) -> Bool {
  claim result == (self != :unknown and self != :awaited and self != :known(common))

  self is :known(value) and value != common
}

// Each of a machine's peers is in exactly one of these, and the machine itself is in none.
pub data Count { agree: Size, disagree: Size, awaited: Size, unknown: Size }

pub fn count(peers: [Reading], common: Text?) -> Count {
  claim result.agree == peers.count(peer => peer == :known(common))
  claim result.disagree == peers.count(peer => peer is :known(value) and value != common)
  claim result.awaited == peers.count(peer => peer == :awaited)
  claim result.unknown == peers.count(peer => peer == :unknown)
  claim result.agree + result.disagree + result.awaited + result.unknown == peers.size

  var total = Count { agree: 0, disagree: 0, awaited: 0, unknown: 0 }
  for peer in peers {
    match peer {
      :known(value) => if value == common { total.agree += 1 } else { total.disagree += 1 }
      :awaited => total.awaited += 1
      :unknown => total.unknown += 1
    }
  }

  total
}

// Returns the count if a machine is odd: it's known to differ from `common`, which most of the
// machines that reported the section have. So details that are still awaited can't overturn it.
pub fn oddity(own: Reading, peers: [Reading], common: Text?) -> Count? {
  spec agreeing = peers.count(peer => peer == :known(common))
  spec reporting = peers.size - peers.count(peer => peer == :unknown) + 1
  claim (result is not none)
    == (own is :known(value) and value != common and 2 * agreeing > reporting)
  claim if result is some(total) { total == count(peers, common) }

  // Nobody is told to follow one machine, or either side of a tie.
  claim if result is some(total) { total.agree >= 2 and total.agree > total.disagree + 1 }

  if not own.differs_from(common) { return none }
  total = count(peers, common)
  if total.agree > total.disagree + total.awaited + 1 { total } else { none }
}

// A peer that failed to report neither makes a finding nor prevents one, and takes neither side.
pub proof fn unknown_is_left_out(own: Reading, a: [Reading], b: [Reading], common: Text?) {
  require a.size + b.size < 1 << 32
  claim match (oddity(own, a + b, common), oddity(own, a + [:unknown] + b, common)) {
    (none, none) => true
    (some(without), some(with_it)) =>
      with_it.agree == without.agree and with_it.disagree == without.disagree
    else => false
  }
}
