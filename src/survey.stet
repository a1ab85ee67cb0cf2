// Finds what's normal in each group, and ranks those norms. It's proved to leave out the settings
// that are naturally unique, and the own keys that are usual. Otherwise it only proposes where to
// look, and each finding is then decided and counted by peers.stet.
import ./census { Census, is_surveyed }
import ./fleet { Fleet, Group, Setting }
import ./own_keys
import ./sections { Details }
import ./uniqueness

// A value that most of a group has, and that some machine there is known not to. `group` is a
// position in the section's groups, and `reporting` counts the machines there that reported it.
pub data Norm {
  group: Size,
  group_id: Str,
  section: Str,
  key: Str,
  common: Str?,
  agreeing: Size,
  reporting: Size,
}

pub fn Norm.setting(self) -> Setting { Setting { section: @section, key: @key } }

// A place in the ranking, lowest first: the share of machines that agree, and then their number,
// both negated. The section, the key and the group's id break ties.
pub type Rank = (F64, Int, Str, Str, Str)

pub fn Norm.rank(self) -> Rank {
  share = F64(@agreeing) / F64(@reporting)
  (-share, -@agreeing, @section, @key, @group_id)
}

// How a setting varies over the groups in which it's found. `lone` counts the machines whose value
// no peer shares, and `compared` all those whose section is known.
pub data Spread { lone: Int = 0, compared: Int = 0 }

// This is learned from the whole fleet. So two clones that are both called "localhost" don't make
// that the norm for a third, if other groups show that hostnames are meant to differ.
fn Spread.is_unique(self) -> Bool { 2 * @lone > @compared }

// Which norms to look for: those from a place in the ranking on, those that one machine breaks, or
// those about one setting.
pub data Scope { start: Rank? = none, machine: Str? = none, setting: Setting? = none }

// The first `most` norms in the ranking. Groups share their details, so a fleet can have far more
// norms than would fit in memory.
pub fn strongest_norms(fleet: Fleet, scope: Scope, most: Size) -> List<Norm> {
  from fleet
  proved require fleet.is_consistent()
  claim result.size <= most
  claim every norm in result { norm.is_fair(fleet, scope) }

  var norms = List<Norm>()
  for section in section_names(fleet) {
    invariant every norm in norms { norm.is_fair(fleet, scope) }

    if scope.setting is some(only) and only.section != section { continue }
    groups = fleet.groups(section)
    spreads = spreads_of(groups, section, scope.setting?.key)
    for at in 0..groups.size {
      for norm in norms_in(groups, at, section, scope) {
        if not spreads[norm.key].is_unique() { norms.push(norm) }
        if norms.size > 2 * most { keep_strongest(edit norms, most) }
      }
    }
  }

  keep_strongest(edit norms, most)
  norms
}

spec fn Norm.is_about(self, setting: Setting) -> Bool {
  setting.section == @section and setting.key == @key
}

// It's about the setting that was asked for, if any, and never one that's naturally unique or a
// usual own key.
spec fn Norm.is_fair(self, fleet: Fleet, scope: Scope) -> Bool {
  (if scope.setting is some(only) { @is_about(only) } else { true }) and every setting: Setting {
    if @is_about(setting) {
      groups = fleet.groups(setting.section)
      not uniqueness.is_unique(groups, setting)
        and @group < groups.size
        and not uniqueness.is_usual_own_key(groups[@group], setting)
    }
  }
}

fn keep_strongest(edit norms: List<Norm>, most: Size) {
  norms.sort_with((a, b) => a.rank() < b.rank())
  norms.truncate(most)
}

// One group's norms about one section, including those about settings that are naturally unique.
fn norms_in(groups: [Group], at: Size, section: Str, scope: Scope) -> List<Norm> {
  from groups, section
  proved require groups[at].is_consistent()
  claim every norm in result {
    norm.section == section and (scope.setting is none or scope.setting?.key == norm.key)
  }

  claim every norm in result, setting: Setting {
    norm.group == at
      and not (norm.is_about(setting) and uniqueness.is_usual_own_key(groups[at], setting))
  }

  group = groups[at]
  var machine_details: read Details? = none
  if scope.machine is some(id) {
    machine_details =
      group.members.first_where(it => it.id == id)?.sections.get(section)?.details else return []
  }

  census = Census.of(group, section) else return []
  if census.is_unanimous() { return [] }
  reporting = group.members.count(member => member.sections.has(section))
  only_key = scope.setting?.key
  tallies = census.tallies(only_key)
  usual_own_keys = own_keys.usual_among(census, tallies, only_key)

  var norms = List<Norm>()
  for key, tally in tallies {
    if usual_own_keys.has(tally) { continue }
    (common, agreeing) = tally.commonest(census.known)
    if 2 * agreeing <= reporting or agreeing == census.known { continue }
    if machine_details is some(details) and details.settings.get(key) == common { continue }
    norm = Norm { group: at, group_id: group.id, section, key, common, agreeing, reporting }
    if scope.start is some(start) and norm.rank() < start { continue }
    norms.push(norm)
  }

  norms
}

// The first `most` settings that are naturally unique, in order, of those that follow `after`.
pub fn unique_settings(fleet: Fleet, after: Setting?, most: Size) -> List<(Setting, Spread)> {
  proved require fleet.is_consistent()
  claim every (setting, spread) in result {
    groups = fleet.groups(setting.section)
    uniqueness.is_unique(groups, setting)
      and spread.lone == uniqueness.lone_in_fleet(groups, setting)
      and spread.compared == uniqueness.compared_in_fleet(groups, setting)
  }

  var unique = List<(Setting, Spread)>()
  for section in section_names(fleet) {
    if unique.size >= most { break }
    if after is some(last) and section < last.section { continue }
    for key, spread in spreads_of(fleet.groups(section), section, none) {
      setting = Setting { section, key }
      if after is some(last) and setting <= last { continue }
      if spread.is_unique() { unique.push((setting, spread)) }
    }
  }

  unique.sort_with((a, b) => a.0 < b.0)
  unique.truncate(most)
  unique
}

// By key, for each of a section's settings or just `only_key`.
fn spreads_of(groups: [Group], section: Str, only_key: Str?) -> Map<Text, Spread> {
  proved require every group in groups { group.is_consistent() }
  claim every setting: Setting {
    if is_surveyed(setting, section, only_key) {
      (result.get(setting.key)?.lone else 0) == uniqueness.lone_in_fleet(groups, setting)
        and (result.get(setting.key)?.compared else 0)
          == uniqueness.compared_in_fleet(groups, setting)
    }
  }

  var spreads = Map<Text, Spread>()
  for at, group in groups {
    invariant every setting: Setting {
      if is_surveyed(setting, section, only_key) {
        (spreads.get(setting.key)?.lone else 0) == uniqueness.lone_in_fleet(groups[..at], setting)
          and (spreads.get(setting.key)?.compared else 0)
            == uniqueness.compared_in_fleet(groups[..at], setting)
      }
    }

    census = Census.of(group, section) else continue
    found = census.tallies(only_key)
    for key, tally in found {
      invariant every setting: Setting {
        if is_surveyed(setting, section, only_key) {
          is_added = found.has(setting.key) and not _rest.has(setting.key)
          (spreads.get(setting.key)?.lone else 0)
              == uniqueness.lone_in_fleet(groups[..at], setting)
                + (if is_added { uniqueness.lone(group, setting) } else { 0 })
            and (spreads.get(setting.key)?.compared else 0)
              == uniqueness.compared_in_fleet(groups[..at], setting)
                + (if is_added { census.known } else { 0 })
        }
      }

      edit spread = spreads.get_or_insert(key, Spread {})
      spread.lone += tally.lone
      spread.compared += census.known
    }
  }

  spreads
}

// Those that any group may have, in order.
fn section_names(fleet: Fleet) -> List<Str> {
  var names = Set<Str>()
  for name, _ in fleet.by_section { names.add(name) }
  for group in fleet.by_default {
    for member in group.members {
      for name, _ in member.sections { names.add(name) }
    }
  }

  names.keys().sorted()
}
