// Finds the keys that are meant to differ, as a disk's UUID is. A key is a machine's own if no
// other in its group has it, and it's usual if most of the group have one with the same value.
import ./census { Census, Tally, Version, key_holders_in, with_own_key_in }
import ./fleet { Group }
import ./package_groups
import ./peer_counts
import ./sections { Details }
import ./uniqueness

// The own keys in one group and section that get no finding, known by their values.
pub type UsualOwnKeys { values: Set<Str> = Set() }

pub fn UsualOwnKeys.has(self, tally: Tally) -> Bool {
  tally.holders == 1 and @values.has(tally.leader)
}

// Those among `tallies`, or just `only_key`, as for a decision. The search takes a pass over all of
// the section's keys, so it's left out if none of those is a machine's own.
pub fn usual_among(census: Census, tallies: Map<Str, Tally>, only_key: Str?) -> UsualOwnKeys {
  from census
  claim every key, tally in tallies {
    if only_key is none or only_key == key {
      result.has(tally)
        == (tally.holders == 1
          and uniqueness.is_usual_for_own_keys(census.group, census.section, tally.leader))
    }
  }

  if only_key is some(key) {
    if tallies.get(key) is some(tally) and tally.holders == 1 {
      return UsualOwnKeys { values: usual_values(census, tally.leader) }
    }
  } else if tallies.any((_, tally) => tally.holders == 1) {
    return UsualOwnKeys { values: usual_values(census, none) }
  }

  UsualOwnKeys {}
}

// Each value that's usual for a group's own keys, or just `only` if that one is.
fn usual_values(census: Census, only: Str?) -> Set<Str> {
  from census
  claim every value: Text {
    if only is none or only == value[..] {
      result.has(value) == uniqueness.is_usual_for_own_keys(census.group, census.section, value)
    }
  }

  Census { group, section, versions, known } = census
  prove every value: Text {
    if only is none or only == value[..] {
      with_own_key_in(versions, group, section, value)
        <= versions.count(it => may_have_own_key(it, only))
    }
  } by {
    own_keys_need_own_details(versions, group, section, value, only)
  }

  if not is_most(versions.count(it => may_have_own_key(it, only)), known) { return Set() }
  holders = key_holders(versions)

  // By value, how many machines have an own key with it.
  var machines_with = Map<Str, Int>(), usual = Set<Str>()
  for done, version in versions {
    invariant every v: Text {
      if only is none or only == v[..] {
        (machines_with.get(v) else 0) == with_own_key_in(versions[..done], group, section, v)
      }
    }

    invariant every v: Text { usual.has(v) == is_most(machines_with.get(v) else 0, known) }

    values = own_values(version.details, holders, only)
    prove every v: Text {
      if only is none or only == v[..] {
        values.has(v) == uniqueness.has_own_key(group, section, version.details, v)
      }
    }

    for value in values {
      invariant every v: Text {
        if only is none or only == v[..] {
          (machines_with.get(v) else 0)
            == with_own_key_in(versions[..done], group, section, v)
              + if values.has(v) and not _rest.has(v) { version.machines } else { 0 }
        }
      }

      invariant every v: Text { usual.has(v) == is_most(machines_with.get(v) else 0, known) }

      edit alike = machines_with.get_or_insert(value, 0)
      alike += version.machines
      if is_most(alike, known) { usual.add(value) }
    }
  }

  usual
}

fn is_most(machines: Int, known: Int) -> Bool {
  machines >= peer_counts.quorum and machines > known / 2
}

fn may_have_own_key(version: Version, only: Str?) -> Bool {
  version.machines == 1
    and version.details.settings.any((_, value) => only is none or only == value[..])
}

// How many machines have each key.
fn key_holders(versions: [Version]) -> Map<Str, Int> {
  from versions
  claim every key: Text { (result.get(key) else 0) == key_holders_in(versions, key) }

  var holders = Map<Str, Int>()
  for done, version in versions {
    invariant every k: Text {
      (holders.get(k) else 0) == key_holders_in(versions[..done], k)
    }

    for key, _ in version.details.settings {
      invariant every k: Text {
        (holders.get(k) else 0)
          == key_holders_in(versions[..done], k)
            + if version.details.settings.has(k) and not _rest.has(k) {
              version.machines
            } else {
              0
            }
      }

      holders.get_or_insert(key, 0) += version.machines
    }
  }

  holders
}

// The values of one machine's own keys, or just `only` if that's one of them.
fn own_values(details: Details, holders: Map<Str, Int>, only: Str?) -> Set<Str> {
  from details
  claim every value: Text {
    if only is none or only == value[..] {
      result.has(value)
        == any key, own in details.settings { own == value and holders.get(key) == 1 }
    }
  }

  var values = Set<Str>()
  for key, value in details.settings {
    if only is some(wanted) and value != wanted { continue }
    if holders[key] == 1 { values.add(value) }
  }

  values
}

// A machine that shares its details with another has no own key.
proof fn own_keys_need_own_details(
  versions: [Version],
  group: Group,
  section: Str,
  value: Str,
  only: Str?,
) {
  require only is none or only == value
  require every key: Text {
    key_holders_in(versions, key) == uniqueness.key_holders(group, section, key)
  }

  claim with_own_key_in(versions, group, section, value)
    <= versions.count(it => may_have_own_key(it, only))

  prove every it in versions, key: Text {
    if it.details.settings.has(key) { it.machines <= key_holders_in(versions, key) }
  }
}
