// Counts the values that one group's machines have in one section. Machines often have the same
// details, so each version of those is only read once.
part proofs/census

import ./fleet { Group, Member, Setting }
import ./package_groups
import ./peer_counts
import ./sections { Details }
import ./uniqueness

// One version of a section's details, and how many of a group's machines have it.
pub data Version { details: read Frozen<Details>, machines: Size }

// `known` counts the machines whose details for the section are known.
pub type Census {
  pub readonly group: read Group,
  pub readonly section: Str,
  pub readonly versions: List<Version>,
  pub readonly known: Int,
}
  claim are_versions_of(@versions, @group, @section)
  claim @known == uniqueness.with_details(@group, @section)

// Returns none if too few machines' details are known for them to be compared.
pub fn Census.of(group: Group, section: Str) -> Census? {
  from group, section
  proved require group.is_consistent()
  claim (result is none) == (uniqueness.with_details(group, section) < 3)
  claim if result is some(it) { identical(it.group, group) and it.section == section }

  versions = versions_of(group, section)
  known = versions.sum(version => version.machines)
  if known < peer_counts.quorum { return none }
  Census { group, section, versions, known }
}

pub fn Census.is_unanimous(self) -> Bool { @versions.size == 1 }

// One setting in one group: how many machines have it, how many of those have a value to
// themselves, and its most popular value.
pub data Tally { holders: Int = 0, lone: Int = 0, leader: Str = "", followers: Int = 0 }

// The value that the most of `known` machines have, which is none for lacking the setting.
pub fn Tally.commonest(self, known: Int) -> (Str?, Int) {
  lacking = known - @holders
  if @followers > lacking { (@leader, @followers) } else { (none, lacking) }
}

// By key, for each of the section's settings or just `only_key`.
pub fn Census.tallies(self, only_key: Str?) -> Map<Str, Tally> {
  from self
  claim every key, _ in result { only_key is none or only_key == key }
  claim every setting: Setting {
    if is_surveyed(setting, @section, only_key) {
      result.has(setting.key) == uniqueness.has_setting(@group, setting)
        and (result.get(setting.key)?.lone else 0) == uniqueness.lone(@group, setting)
    }
  }

  claim every setting: Setting {
    if is_surveyed(setting, @section, only_key) and uniqueness.is_usual_own_key(@group, setting) {
      result.get(setting.key) is some(tally)
        and tally.holders == 1
        and uniqueness.is_usual_for_own_keys(@group, @section, tally.leader)
    }
  }

  popularity = popularity_of(@versions, only_key)
  found = tallies_of(popularity)
  prove every setting: Setting {
    if is_surveyed(setting, @section, only_key) {
      found.has(setting.key) == uniqueness.has_setting(@group, setting)
        and (found.get(setting.key)?.lone else 0) == uniqueness.lone(@group, setting)
    }
  } by {
    tallies_count_lone_machines(popularity, @group, setting)
  }

  prove every setting: Setting {
    if is_surveyed(setting, @section, only_key) and uniqueness.is_usual_own_key(@group, setting) {
      found.get(setting.key) is some(tally)
        and tally.holders == 1
        and uniqueness.is_usual_for_own_keys(@group, @section, tally.leader)
    }
  } by {
    own_key_has_one_holder(popularity, @group, setting)
  }

  found
}

fn versions_of(group: Group, section: Str) -> List<Version> {
  from group
  proved require group.is_consistent()
  claim are_versions_of(result, group, section)

  var versions = Map<Text, Version>()
  for done, member in group.members {
    invariant every digest, version in versions {
      version.machines > 0 and any it in group.members {
        it.sections.get(section) is some(same)
          and same.digest == digest
          and identical(same.details, some(version.details))
      }
    }

    invariant versions.values().sum(it => it.machines)
      == group.members[..done].count(it => it.sections.get(section)?.details is not none)
    invariant every setting: Setting, value: Text {
      if setting.section == section {
        holders_in(versions.values(), setting.key, value) == group.members[..done].count(
          it => it.reading(setting) is :known(some(own)) and own == value
        )
      }
    }

    invariant every key: Text {
      key_holders_in(versions.values(), key) == group.members[..done].count(
        it => it.sections.get(section)?.details is some(own) and own.settings.has(key)
      )
    }

    invariant every value: Text {
      with_own_key_in(versions.values(), group, section, value)
        == group.members[..done].count(it => {
          it.sections.get(section)?.details is some(own)
            and uniqueness.has_own_key(group, section, own, value)
        })
    }

    reported = member.sections.get(section) else continue
    details = reported.details else continue
    versions.get_or_insert(reported.digest, Version { details, machines: 0 }).machines += 1
  }

  versions.values()
}

// How many machines have each key with each value. Machines that lack a setting aren't visited, so
// the work grows with the details that are stored, and not with settings times machines.
fn popularity_of(versions: [Version], only_key: Str?) -> Map<(Str, Str), Int> {
  from versions
  proved require every it in versions { it.machines > 0 }
  claim every _, machines in result { machines > 0 }
  claim every key: Text, value: Text {
    (result.get((key[..], value[..])) else 0)
      == if only_key is none or only_key == key[..] { holders_in(versions, key, value) } else { 0 }
  }

  var popularity = Map<(Str, Str), Int>()
  for done, version in versions {
    invariant every _, machines in popularity { machines > 0 }
    invariant every k: Text, v: Text {
      (popularity.get((k[..], v[..])) else 0)
        == if only_key is none or only_key == k[..] {
          holders_in(versions[..done], k, v)
        } else {
          0
        }
    }

    for key, value in version.details.settings {
      invariant every _, machines in popularity { machines > 0 }
      invariant every k: Text, v: Text {
        (popularity.get((k[..], v[..])) else 0)
          == if only_key is none or only_key == k[..] {
            holders_in(versions[..done], k, v)
              + if not _rest.has(k) and version.details.settings.get(k) is some(own) and own == v {
                version.machines
              } else {
                0
              }
          } else {
            0
          }
      }

      if only_key is some(wanted) and key != wanted { continue }
      popularity.get_or_insert((key[..], value[..]), 0) += version.machines
    }
  }

  popularity
}

fn tallies_of(popularity: Map<(Str, Str), Int>) -> Map<Str, Tally> {
  from popularity
  claim every key: Text {
    result.has(key) == popularity.any((pair, _) => pair.0 == key)
  }

  claim every key, tally in result {
    tally.lone == popularity.count((pair, machines) => pair.0 == key and machines == 1)
  }

  claim every key: Text, value: Text {
    if is_only_holder(popularity, key, value) {
      result.get(key) is some(tally) and tally.holders == 1 and tally.leader == value
    }
  }

  var found = Map<Str, Tally>()
  spec var done = 0
  for (key, value), machines in popularity {
    invariant done + _rest.size() == popularity.size
    invariant every k: Text {
      (found.get(k)?.lone else 0)
        == popularity.entry_list()[..done].count(it => it.key.0 == k and it.value == 1)
    }

    invariant every k: Text, v: Text {
      if is_only_holder(popularity, k, v) {
        if _rest.has((k[..], v[..])) {
          not found.has(k)
        } else {
          found.get(k) is some(it) and it.holders == 1 and it.leader == v
        }
      }
    }

    spec done += 1
    edit tally = found.get_or_insert(key, Tally {})
    tally.holders += machines
    if machines == 1 { tally.lone += 1 }
    if machines > tally.followers {
      tally.leader = value
      tally.followers = machines
    }
  }

  found
}

// ## Terms for claims

// Counting over `versions` gives the same numbers as counting over the group's machines.
spec fn are_versions_of(versions: [Version], group: Group, section: Str) -> Bool {
  has_each_machine = (every it in versions { it.machines > 0 })
    and versions.sum(it => it.machines) == uniqueness.with_details(group, section)

  has_each_value = every setting: Setting, value: Text {
    if setting.section == section {
      holders_in(versions, setting.key, value) == uniqueness.holders(group, setting, value)
    }
  }

  has_each_key = every key: Text {
    key_holders_in(versions, key) == uniqueness.key_holders(group, section, key)
  }

  has_each_own_key = every value: Text {
    with_own_key_in(versions, group, section, value)
      == uniqueness.with_own_key(group, section, value)
  }

  has_each_machine and has_each_value and has_each_key and has_each_own_key
}

pub spec fn is_surveyed(setting: Setting, section: Str, only_key: Str?) -> Bool {
  setting.section == section and (only_key is none or only_key == setting.key[..])
}

spec fn holders_in(versions: [Version], key: Str, value: Str) -> Int {
  versions.sum(it => if it.details.settings.get(key) is some(own) and own == value {
    it.machines
  } else {
    0
  })
}

pub spec fn key_holders_in(versions: [Version], key: Str) -> Int {
  versions.sum(it => if it.details.settings.has(key) { it.machines } else { 0 })
}

pub spec fn with_own_key_in(versions: [Version], group: Group, section: Str, value: Str) -> Int {
  versions.sum(it => if uniqueness.has_own_key(group, section, it.details, value) {
    it.machines
  } else {
    0
  })
}
