// Finds what's normal in each group, and ranks those norms. This only proposes where to look. Each
// finding is then decided and counted by peers.stet.
import ./fleet { Group, Setting }
import ./grouping { quorum }
import ./sections { Details }

// A value that most of a group has, and that some machine there is known not to. `group` is a
// position in the fleet, and `reporting` counts the machines there that reported the section.
pub data Norm { group: Size, setting: Setting, common: Text?, agreeing: Size, reporting: Size }

// A place in the ranking, lowest first: the share of machines that agree, and then their number,
// both negated. The section, the key and the group's id break ties.
pub type Rank = (F64, Int, Str, Str, Str)

pub fn Norm.rank(self, groups: [Group]) -> Rank {
  share = F64(@agreeing) / F64(@reporting)
  (-share, -@agreeing, @setting.section[..], @setting.key[..], groups[@group].id[..])
}

// How a setting varies over the groups in which it's found. `lone` counts the machines whose value
// no peer shares, and `compared` all those whose section is known.
pub data Spread { lone: Int = 0, compared: Int = 0 }

// This is learned from the whole fleet. So two clones that are both called "localhost" don't make
// that the norm for a third, if other groups show that hostnames are meant to differ.
fn Spread.is_unique(self) -> Bool { 2 * @lone > @compared }

// The norms are strongest first, and none of them is about a setting that's in `unique`.
pub data Survey { norms: List<Norm> = [], unique: List<(Setting, Spread)> = [] }

// Surveys every setting, or just `only`.
pub fn Survey.new(groups: [Group], only: Setting? = none) -> Survey {
  var survey = Survey {}
  for section in section_names(groups) {
    if only is none or only?.section == section { survey.add_section(groups, section, only?.key) }
  }

  survey.norms.sort_by(norm => norm.rank(groups))
  survey
}

fn Survey.add_section(edit self, groups: [Group], section: Str, only_key: Str?) {
  var norms = List<Norm>(), spreads = Map<Text, Spread>()
  for at, group in groups {
    versions = versions_of(group, section)
    known = versions.sum(version => version.machines)
    if known < quorum { continue }
    reporting = group.members.count(member => member.sections.has(section))
    for key, tally in tallies(versions, only_key) {
      edit spread = spreads.get_or_insert(key, Spread {})
      spread.lone += tally.lone
      spread.compared += known

      (common, agreeing) = tally.commonest(known)
      if 2 * agreeing <= reporting or agreeing == known { continue }
      norms.push(Norm { group: at, setting: Setting { section, key }, common, agreeing, reporting })
    }
  }

  norms.retain(norm => not spreads[norm.setting.key].is_unique())
  @norms.append(norms)
  for key, spread in spreads {
    if spread.is_unique() { @unique.push((Setting { section, key }, spread)) }
  }
}

fn section_names(groups: [Group]) -> Set<Text> {
  var names = Set<Text>()
  for group in groups {
    for member in group.members {
      for name, _ in member.sections { names.add(name) }
    }
  }

  names
}

// One version of a section's details, and how many of a group's machines have it.
data Version { details: Frozen<Details>, machines: Size }

fn versions_of(group: Group, section: Str) -> List<Version> {
  var versions = Map<Text, Version>()
  for member in group.members {
    reported = member.sections.get(section) else continue
    details = reported.details else continue
    versions.get_or_insert(reported.digest, Version { details, machines: 0 }).machines += 1
  }

  versions.values()
}

// One setting in one group: how many machines have it, how many of those have a value to
// themselves, and its most popular value.
data Tally { holders: Int = 0, lone: Int = 0, leader: Str = "", followers: Int = 0 }

// Machines that lack a setting aren't visited, so the work grows with the details that are stored,
// and not with settings times machines.
fn tallies(versions: [Version], only_key: Str?) -> Map<Str, Tally> {
  from versions

  var popularity = Map<(Str, Str), Int>()
  for version in versions {
    for key, value in version.details.settings {
      if only_key is some(wanted) and key != wanted { continue }
      popularity.get_or_insert((key[..], value[..]), 0) += version.machines
    }
  }

  var found = Map<Str, Tally>()
  for (key, value), machines in popularity {
    edit tally = found.get_or_insert(key, Tally {})
    tally.holders += machines
    if machines == 1 { tally.lone += 1 }
    if machines > tally.followers {
      tally.leader = value
      tally.followers = machines
    }
  }

  found
}

// The value that the most of `known` machines have, which is none for lacking the setting.
fn Tally.commonest(self, known: Int) -> (Str?, Int) {
  lacking = known - @holders
  if @followers > lacking { (@leader, @followers) } else { (none, lacking) }
}
