// Finds what's normal in each group, and ranks those norms. It's proved to leave out the settings
// that are naturally unique, and the own keys that are usual. Otherwise it only proposes where to
// look, and each finding is then decided and counted by peer_counts.stet.
import ./census { Census }
import ./fleet { Fleet, Group, Setting }
import ./own_keys
import ./sections { Details }
import ./spreads { spreads_of }
import ./uniqueness

// A value that most of a group has, and that some machine there is known not to. `group` is a
// position in the section's groups, and `reporting` counts the machines there that reported it.
pub data Norm {
  group: Size,
  group_id: Str,
  section: Str,
  key: Str,
  common: Str?,
  agreeing: Size,
  reporting: Size,
}

pub fn Norm.setting(self) -> Setting { Setting { section: @section, key: @key } }

// A place in the ranking, lowest first: the share of machines that agree, and then their number,
// both negated. The section, the key and the group's id break ties.
pub type Rank = (F64, Int, Str, Str, Str)

pub fn rank_of(agreeing: Size, reporting: Size, section: Str, key: Str, group_id: Str) -> Rank {
  (-(F64(agreeing) / F64(reporting)), -agreeing, section, key, group_id)
}

pub fn Norm.rank(self) -> Rank { rank_of(@agreeing, @reporting, @section, @key, @group_id) }

// Which norms to look for: those from a place in the ranking on, those that one machine breaks, or
// those about one setting.
pub data Scope { start: Rank? = none, machine: Str? = none, setting: Setting? = none }

// The first `most` norms in the ranking. Groups share their details, so a fleet can have far more
// norms than would fit in memory.
pub fn strongest(fleet: Fleet, scope: Scope, most: Size) -> List<Norm> {
  from fleet
  proved require fleet.is_consistent()
  claim result.size <= most
  claim every norm in result { norm.is_fair(fleet, scope) }

  var norms = List<Norm>()
  for section in fleet.section_names() {
    invariant every norm in norms { norm.is_fair(fleet, scope) }

    if scope.setting is some(only) and only.section != section { continue }
    groups = fleet.groups(section)
    spreads = spreads_of(groups, section, scope.setting?.key)
    for at in 0..groups.size {
      for norm in norms_in(groups, at, section, scope) {
        if not spreads[norm.key].is_unique() { norms.push(norm) }
        if norms.size > 2 * most { keep_strongest(edit norms, most) }
      }
    }
  }

  keep_strongest(edit norms, most)
  norms
}

fn keep_strongest(edit norms: List<Norm>, most: Size) {
  norms.sort_with((a, b) => a.rank() < b.rank())
  norms.truncate(most)
}

// One group's norms about one section, including those about settings that are naturally unique.
fn norms_in(groups: [Group], at: Size, section: Str, scope: Scope) -> List<Norm> {
  from groups, section
  proved require groups[at].is_consistent()
  claim every norm in result {
    norm.section == section and (scope.setting is none or scope.setting?.key == norm.key)
  }

  claim every norm in result, setting: Setting {
    norm.group == at
      and not (norm.is_about(setting) and uniqueness.is_usual_own_key(groups[at], setting))
  }

  group = groups[at]
  var machine_details: read Details? = none
  if scope.machine is some(id) {
    machine_details =
      group.members.first_where(it => it.id == id)?.sections.get(section)?.details else return []
  }

  census = Census.of(group, section) else return []
  if census.is_unanimous() { return [] }
  reporting = group.members.count(member => member.sections.has(section))
  only_key = scope.setting?.key
  tallies = census.tallies(only_key)
  usual_own_keys = own_keys.usual_among(census, tallies, only_key)

  var norms = List<Norm>()
  for key, tally in tallies {
    if usual_own_keys.has(tally) { continue }
    (common, agreeing) = tally.commonest(census.known)
    if 2 * agreeing <= reporting or agreeing == census.known { continue }
    if machine_details is some(details) and details.settings.get(key) == common { continue }
    norm = Norm { group: at, group_id: group.id, section, key, common, agreeing, reporting }
    if scope.start is some(start) and norm.rank() < start { continue }
    norms.push(norm)
  }

  norms
}

// ## Terms for claims

spec fn Norm.is_about(self, setting: Setting) -> Bool {
  setting.section == @section and setting.key == @key
}

// It's about the setting that was asked for, if any, and never one that's naturally unique or a
// usual own key.
spec fn Norm.is_fair(self, fleet: Fleet, scope: Scope) -> Bool {
  (if scope.setting is some(only) { @is_about(only) } else { true }) and every setting: Setting {
    if @is_about(setting) {
      groups = fleet.groups(setting.section)
      not uniqueness.is_unique(groups, setting)
        and @group < groups.size
        and not uniqueness.is_usual_own_key(groups[@group], setting)
    }
  }
}
