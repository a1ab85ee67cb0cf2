// Learns which settings are naturally unique, from how their values are spread over the machines.
import ./census { Census, is_surveyed }
import ./fleet { Fleet, Group, Setting }
import ./uniqueness

// How a setting varies over the groups in which it's found. `lone` counts the machines whose value
// no peer shares, and `compared` all those whose section is known.
pub data Spread { lone: Int = 0, compared: Int = 0 }

// This is learned from the whole fleet. So two clones that are both called "localhost" don't make
// that the norm for a third, if other groups show that hostnames are meant to differ.
pub fn Spread.is_unique(self) -> Bool { 2 * @lone > @compared }

// The first `most` settings that are naturally unique, in order, of those that follow `after`.
pub fn unique_settings(fleet: Fleet, after: Setting?, most: Size) -> List<(Setting, Spread)> {
  proved require fleet.is_consistent()
  claim every (setting, spread) in result {
    groups = fleet.groups(setting.section)
    uniqueness.is_unique(groups, setting)
      and spread.lone == uniqueness.lone_in_fleet(groups, setting)
      and spread.compared == uniqueness.compared_in_fleet(groups, setting)
  }

  var unique = List<(Setting, Spread)>()
  for section in fleet.section_names() {
    if unique.size >= most { break }
    if after is some(last) and section < last.section { continue }
    for key, spread in spreads_of(fleet.groups(section), section, none) {
      setting = Setting { section, key }
      if after is some(last) and setting <= last { continue }
      if spread.is_unique() { unique.push((setting, spread)) }
    }
  }

  unique.sort_with((a, b) => a.0 < b.0)
  unique.truncate(most)
  unique
}

// By key, for each of a section's settings or just `only_key`.
pub fn spreads_of(groups: [Group], section: Str, only_key: Str?) -> Map<Text, Spread> {
  proved require every group in groups { group.is_consistent() }
  claim every setting: Setting {
    if is_surveyed(setting, section, only_key) {
      (result.get(setting.key)?.lone else 0) == uniqueness.lone_in_fleet(groups, setting)
        and (result.get(setting.key)?.compared else 0)
          == uniqueness.compared_in_fleet(groups, setting)
    }
  }

  var spreads = Map<Text, Spread>()
  for at, group in groups {
    invariant every setting: Setting {
      if is_surveyed(setting, section, only_key) {
        (spreads.get(setting.key)?.lone else 0) == uniqueness.lone_in_fleet(groups[..at], setting)
          and (spreads.get(setting.key)?.compared else 0)
            == uniqueness.compared_in_fleet(groups[..at], setting)
      }
    }

    census = Census.of(group, section) else continue
    found = census.tallies(only_key)
    for key, tally in found {
      invariant every setting: Setting {
        if is_surveyed(setting, section, only_key) {
          is_added = found.has(setting.key) and not _rest.has(setting.key)
          (spreads.get(setting.key)?.lone else 0)
              == uniqueness.lone_in_fleet(groups[..at], setting)
                + (if is_added { uniqueness.lone(group, setting) } else { 0 })
            and (spreads.get(setting.key)?.compared else 0)
              == uniqueness.compared_in_fleet(groups[..at], setting)
                + (if is_added { census.known } else { 0 })
        }
      }

      edit spread = spreads.get_or_insert(key, Spread {})
      spread.lone += tally.lone
      spread.compared += census.known
    }
  }

  spreads
}
