// Finds what's normal in each group, and ranks those norms. It's proved to leave out the settings
// that are naturally unique, and the own keys that are usual. Otherwise it only proposes where to
// look, and each finding is then decided and counted by peers.stet.
part own_keys, proofs/survey

import ./fleet { Fleet, Group, Member, Setting }
import ./grouping { quorum }
import ./sections { Details }
import ./uniqueness

// A value that most of a group has, and that some machine there is known not to. `group` is a
// position in the section's groups, and `reporting` counts the machines there that reported it.
pub data Norm {
  group: Size,
  group_id: Str,
  section: Str,
  key: Str,
  common: Str?,
  agreeing: Size,
  reporting: Size,
}

pub fn Norm.setting(self) -> Setting { Setting { section: @section, key: @key } }

// A place in the ranking, lowest first: the share of machines that agree, and then their number,
// both negated. The section, the key and the group's id break ties.
pub type Rank = (F64, Int, Str, Str, Str)

pub fn Norm.rank(self) -> Rank {
  share = F64(@agreeing) / F64(@reporting)
  (-share, -@agreeing, @section, @key, @group_id)
}

// How a setting varies over the groups in which it's found. `lone` counts the machines whose value
// no peer shares, and `compared` all those whose section is known.
pub data Spread { lone: Int = 0, compared: Int = 0 }

// This is learned from the whole fleet. So two clones that are both called "localhost" don't make
// that the norm for a third, if other groups show that hostnames are meant to differ.
fn Spread.is_unique(self) -> Bool { 2 * @lone > @compared }

// Which norms to look for: those from a place in the ranking on, those that one machine breaks, or
// those about one setting.
pub data Scope { start: Rank? = none, machine: Str? = none, setting: Setting? = none }

// The first `most` norms in the ranking. Groups share their details, so a fleet can have far more
// norms than would fit in memory.
pub fn strongest_norms(fleet: Fleet, scope: Scope, most: Size) -> List<Norm> {
  from fleet
  proved require fleet.is_consistent()
  claim result.size <= most
  claim every norm in result { norm.is_fair(fleet, scope) }

  var norms = List<Norm>()
  for section in section_names(fleet) {
    invariant every norm in norms { norm.is_fair(fleet, scope) }

    if scope.setting is some(only) and only.section != section { continue }
    groups = fleet.groups(section)
    spreads = spreads_of(groups, section, scope.setting?.key)
    for at in 0..groups.size {
      for norm in norms_in(groups, at, section, scope) {
        if not spreads[norm.key].is_unique() { norms.push(norm) }
        if norms.size > 2 * most { keep_strongest(edit norms, most) }
      }
    }
  }

  keep_strongest(edit norms, most)
  norms
}

spec fn Norm.is_about(self, setting: Setting) -> Bool {
  setting.section == @section and setting.key == @key
}

// It's about the setting that was asked for, if any, and never one that's naturally unique or a
// usual own key.
spec fn Norm.is_fair(self, fleet: Fleet, scope: Scope) -> Bool {
  (if scope.setting is some(only) { @is_about(only) } else { true }) and every setting: Setting {
    if @is_about(setting) {
      groups = fleet.groups(setting.section)
      not uniqueness.is_unique(groups, setting)
        and @group < groups.size
        and not uniqueness.is_usual_own_key(groups[@group], setting)
    }
  }
}

fn keep_strongest(edit norms: List<Norm>, most: Size) {
  norms.sort_with((a, b) => a.rank() < b.rank())
  norms.truncate(most)
}

// One group's norms about one section, including those about settings that are naturally unique.
fn norms_in(groups: [Group], at: Size, section: Str, scope: Scope) -> List<Norm> {
  from groups, section
  proved require groups[at].is_consistent()
  claim every norm in result {
    norm.section == section and (scope.setting is none or scope.setting?.key == norm.key)
  }

  claim every norm in result, setting: Setting {
    norm.group == at
      and not (norm.is_about(setting) and uniqueness.is_usual_own_key(groups[at], setting))
  }

  group = groups[at]
  var own: read Details? = none
  if scope.machine is some(id) {
    own = group.members.first_where(it => it.id == id)?.sections.get(section)?.details
      else return []
  }

  versions = versions_of(group, section)
  known = versions.sum(version => version.machines)
  if known < quorum or versions.size == 1 { return [] }
  reporting = group.members.count(member => member.sections.has(section))
  popularity = popularity_of(versions, scope.setting?.key)
  found = tallies(popularity)
  usual = usual_values_in(found, group, section)
  prove every setting: Setting {
    if is_surveyed(setting, section, scope.setting?.key)
        and uniqueness.is_usual_own_key(group, setting) {
      found.get(setting.key) is some(tally) and tally.holders == 1 and usual.has(tally.leader)
    }
  } by {
    own_key_has_one_holder(popularity, group, setting)
  }

  var norms = List<Norm>()
  for key, tally in found {
    if tally.holders == 1 and usual.has(tally.leader) { continue }
    (common, agreeing) = tally.commonest(known)
    if 2 * agreeing <= reporting or agreeing == known { continue }
    if own is some(details) and details.settings.get(key) == common { continue }
    norm = Norm { group: at, group_id: group.id, section, key, common, agreeing, reporting }
    if scope.start is some(start) and norm.rank() < start { continue }
    norms.push(norm)
  }

  norms
}

// The first `most` settings that are naturally unique, in order, of those that follow `after`.
pub fn unique_settings(fleet: Fleet, after: Setting?, most: Size) -> List<(Setting, Spread)> {
  proved require fleet.is_consistent()
  claim every (setting, spread) in result {
    groups = fleet.groups(setting.section)
    uniqueness.is_unique(groups, setting)
      and spread.lone == uniqueness.lone_in_fleet(groups, setting)
      and spread.compared == uniqueness.compared_in_fleet(groups, setting)
  }

  var unique = List<(Setting, Spread)>()
  for section in section_names(fleet) {
    if unique.size >= most { break }
    if after is some(last) and section < last.section { continue }
    for key, spread in spreads_of(fleet.groups(section), section, none) {
      setting = Setting { section, key }
      if after is some(last) and setting <= last { continue }
      if spread.is_unique() { unique.push((setting, spread)) }
    }
  }

  unique.sort_with((a, b) => a.0 < b.0)
  unique.truncate(most)
  unique
}

spec fn is_surveyed(setting: Setting, section: Str, only_key: Str?) -> Bool {
  setting.section == section and (only_key is none or only_key == setting.key[..])
}

// By key, for each of a section's settings or just `only_key`.
fn spreads_of(groups: [Group], section: Str, only_key: Str?) -> Map<Text, Spread> {
  proved require every group in groups { group.is_consistent() }
  claim every setting: Setting {
    if is_surveyed(setting, section, only_key) {
      (result.get(setting.key)?.lone else 0) == uniqueness.lone_in_fleet(groups, setting)
        and (result.get(setting.key)?.compared else 0)
          == uniqueness.compared_in_fleet(groups, setting)
    }
  }

  var spreads = Map<Text, Spread>()
  for at, group in groups {
    invariant every setting: Setting {
      if is_surveyed(setting, section, only_key) {
        (spreads.get(setting.key)?.lone else 0) == uniqueness.lone_in_fleet(groups[..at], setting)
          and (spreads.get(setting.key)?.compared else 0)
            == uniqueness.compared_in_fleet(groups[..at], setting)
      }
    }

    versions = versions_of(group, section)
    known = versions.sum(version => version.machines)
    if known < quorum { continue }
    popularity = popularity_of(versions, only_key)
    found = tallies(popularity)
    prove every setting: Setting {
      if is_surveyed(setting, section, only_key) {
        found.has(setting.key) == uniqueness.is_evidence(group, setting)
          and (found.get(setting.key)?.lone else 0) == uniqueness.lone(group, setting)
      }
    } by {
      tallies_count_lone_machines(popularity, group, setting)
    }

    for key, tally in found {
      invariant every setting: Setting {
        if is_surveyed(setting, section, only_key) {
          is_added = found.has(setting.key) and not _rest.has(setting.key)
          (spreads.get(setting.key)?.lone else 0)
              == uniqueness.lone_in_fleet(groups[..at], setting)
                + (if is_added { uniqueness.lone(group, setting) } else { 0 })
            and (spreads.get(setting.key)?.compared else 0)
              == uniqueness.compared_in_fleet(groups[..at], setting)
                + (if is_added { known } else { 0 })
        }
      }

      edit spread = spreads.get_or_insert(key, Spread {})
      spread.lone += tally.lone
      spread.compared += known
    }
  }

  spreads
}

// Those that any group may have, in order.
fn section_names(fleet: Fleet) -> List<Str> {
  var names = Set<Str>()
  for name, _ in fleet.by_section { names.add(name) }
  for group in fleet.by_default {
    for member in group.members {
      for name, _ in member.sections { names.add(name) }
    }
  }

  names.keys().sorted()
}

// One version of a section's details, and how many of a group's machines have it.
data Version { details: read Frozen<Details>, machines: Size }

spec fn holders_in(versions: [Version], key: Str, value: Str) -> Int {
  versions.sum(it => if it.details.settings.get(key) is some(own) and own == value {
    it.machines
  } else {
    0
  })
}

spec fn key_holders_in(versions: [Version], key: Str) -> Int {
  versions.sum(it => if it.details.settings.has(key) { it.machines } else { 0 })
}

spec fn owners_in(versions: [Version], group: Group, section: Str, value: Str) -> Int {
  versions.sum(it => if uniqueness.has_own_key(group, section, it.details, value) {
    it.machines
  } else {
    0
  })
}

fn versions_of(group: Group, section: Str) -> List<Version> {
  from group
  proved require group.is_consistent()
  claim every it in result { it.machines > 0 }
  claim result.sum(it => it.machines) == uniqueness.with_details(group, section)
  claim every setting: Setting, value: Text {
    if setting.section == section {
      holders_in(result, setting.key, value) == uniqueness.holders(group, setting, value)
    }
  }

  claim every key: Text {
    key_holders_in(result, key) == uniqueness.key_holders(group, section, key)
  }

  claim every value: Text {
    owners_in(result, group, section, value) == uniqueness.with_own_key(group, section, value)
  }

  var versions = Map<Text, Version>()
  for done, member in group.members {
    invariant every digest, version in versions {
      version.machines > 0 and any it in group.members {
        it.sections.get(section) is some(same)
          and same.digest == digest
          and identical(same.details, some(version.details))
      }
    }

    invariant versions.values().sum(it => it.machines)
      == group.members[..done].count(it => it.sections.get(section)?.details is not none)
    invariant every setting: Setting, value: Text {
      if setting.section == section {
        holders_in(versions.values(), setting.key, value) == group.members[..done].count(
          it => it.reading(setting) is :known(some(own)) and own == value
        )
      }
    }

    invariant every key: Text {
      key_holders_in(versions.values(), key) == group.members[..done].count(
        it => it.sections.get(section)?.details is some(own) and own.settings.has(key)
      )
    }

    invariant every value: Text {
      owners_in(versions.values(), group, section, value) == group.members[..done].count(it => {
        it.sections.get(section)?.details is some(own)
          and uniqueness.has_own_key(group, section, own, value)
      })
    }

    reported = member.sections.get(section) else continue
    details = reported.details else continue
    versions.get_or_insert(reported.digest, Version { details, machines: 0 }).machines += 1
  }

  versions.values()
}

// One setting in one group: how many machines have it, how many of those have a value to
// themselves, and its most popular value.
data Tally { holders: Int = 0, lone: Int = 0, leader: Str = "", followers: Int = 0 }

// How many machines have each key with each value. Machines that lack a setting aren't visited, so
// the work grows with the details that are stored, and not with settings times machines.
fn popularity_of(versions: [Version], only_key: Str?) -> Map<(Str, Str), Int> {
  from versions
  proved require every it in versions { it.machines > 0 }
  claim every _, machines in result { machines > 0 }
  claim every key: Text, value: Text {
    (result.get((key[..], value[..])) else 0)
      == if only_key is none or only_key == key[..] { holders_in(versions, key, value) } else { 0 }
  }

  var popularity = Map<(Str, Str), Int>()
  for done, version in versions {
    invariant every _, machines in popularity { machines > 0 }
    invariant every k: Text, v: Text {
      (popularity.get((k[..], v[..])) else 0)
        == if only_key is none or only_key == k[..] {
          holders_in(versions[..done], k, v)
        } else {
          0
        }
    }

    for key, value in version.details.settings {
      invariant every _, machines in popularity { machines > 0 }
      invariant every k: Text, v: Text {
        (popularity.get((k[..], v[..])) else 0)
          == if only_key is none or only_key == k[..] {
            holders_in(versions[..done], k, v)
              + if not _rest.has(k) and version.details.settings.get(k) is some(own) and own == v {
                version.machines
              } else {
                0
              }
          } else {
            0
          }
      }

      if only_key is some(wanted) and key != wanted { continue }
      popularity.get_or_insert((key[..], value[..]), 0) += version.machines
    }
  }

  popularity
}

fn tallies(popularity: Map<(Str, Str), Int>) -> Map<Str, Tally> {
  from popularity
  claim every key: Text {
    result.has(key) == popularity.any((pair, _) => pair.0 == key)
  }

  claim every key, tally in result {
    tally.lone == popularity.count((pair, machines) => pair.0 == key and machines == 1)
  }

  claim every key: Text, value: Text {
    if is_only_holder(popularity, key, value) {
      result.get(key) is some(tally) and tally.holders == 1 and tally.leader == value
    }
  }

  var found = Map<Str, Tally>()
  spec var done = 0
  for (key, value), machines in popularity {
    invariant done + _rest.size() == popularity.size
    invariant every k: Text {
      (found.get(k)?.lone else 0)
        == popularity.entry_list()[..done].count(it => it.key.0 == k and it.value == 1)
    }

    invariant every k: Text, v: Text {
      if is_only_holder(popularity, k, v) {
        if _rest.has((k[..], v[..])) {
          not found.has(k)
        } else {
          found.get(k) is some(it) and it.holders == 1 and it.leader == v
        }
      }
    }

    spec done += 1
    edit tally = found.get_or_insert(key, Tally {})
    tally.holders += machines
    if machines == 1 { tally.lone += 1 }
    if machines > tally.followers {
      tally.leader = value
      tally.followers = machines
    }
  }

  found
}

// The value that the most of `known` machines have, which is none for lacking the setting.
fn Tally.commonest(self, known: Int) -> (Str?, Int) {
  lacking = known - @holders
  if @followers > lacking { (@leader, @followers) } else { (none, lacking) }
}
