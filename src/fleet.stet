// A fleet as it's known at one moment, in plain values that can be compared without the store.
import json { Json }
import ./group_spec
import ./peer_counts { Count, Reading }
import ./peer_rules { Profile, Rule }
import ./sections { Details, Key, SectionName }

pub data Setting { section: SectionName, key: Key }
pub Setting is Ordered
pub Setting is Json

// A section that was reported. `details` is none until some agent has sent them.
pub data Section { digest: Text, details: Frozen<Details>? }

// A section that isn't in `sections` is unknown.
pub data Member { id: Text, name: Text, sections: Map<Text, Section> }

// The members are in the order of their ids. They're shared with the other sections' groups.
pub data Group { id: Text, members: List<Frozen<Member>> }

// `by_section` has the groups of the sections that have a peer rule of their own.
pub data Fleet { by_default: List<Group>, by_section: Map<Text, List<Group>> = Map() }

pub fn Fleet.groups(self, section: Str) -> [Group] {
  from self

  @by_section.get(section) else @by_default
}

// Those that any group may have, in order.
pub fn Fleet.section_names(self) -> List<Str> {
  var names = Set<Str>()
  for name, _ in @by_section { names.add(name) }
  for group in @by_default {
    for member in group.members {
      for name, _ in member.sections { names.add(name) }
    }
  }

  names.keys().sorted()
}

pub spec fn Fleet.is_consistent(self) -> Bool {
  every section: Text {
    every group in @groups(section) { group.is_consistent() }
  }
}

// A machine that's ready to be put in its groups.
pub data Candidate { profile: Profile, member: Frozen<Member> }

pub spec fn Candidate.group(self, rule: Rule) -> [u8]? {
  group_spec.group(rule, @profile.labels, @profile.package_group)
}

// `groups` has each machine in the group that `rule` gives it, once, and in no other.
pub spec fn is_grouping(groups: [Group], rule: Rule, machines: Map<Text, Candidate>) -> Bool {
  has_every_group = every _, machine in machines {
    if machine.group(rule) is some(own) { groups.any(it => it.id.bytes == own) }
  }

  has_none_twice = every i in 0..groups.size {
    every j in 0..i { groups[i].id != groups[j].id }
  }

  has_every_group and has_none_twice and every group in groups {
    has_each_once = every id: Text {
      group.members.count(member => member.id == id)
        == if machines.get(id) is some(machine) and machine.group(rule) == group.id.bytes {
          1
        } else {
          0
        }
    }

    has_each_once
      and every member in group.members { identical(some(member), machines.get(member.id)?.member) }
  }
}

// `machines` is by id.
pub fn groups_by(rule: Rule, machines: Map<Text, Candidate>) -> List<Group> {
  proved require every id, machine in machines { machine.member.id == id }
  claim is_grouping(result, rule, machines)

  var groups = Map<Text, Group>()
  for _, machine in machines {
    invariant every key, group in groups { group.id == key }
    invariant every other, it in machines {
      if not _rest.has(other) and it.group(rule) is some(own) {
        any key, _ in groups { key.bytes == own }
      }
    }

    invariant every key, group in groups {
      every other: Text {
        group.members.count(member => member.id == other)
          == if not _rest.has(other)
              and machines.get(other) is some(it)
              and it.group(rule) == key.bytes {
                1
              } else {
                0
              }
      }
    }

    invariant every _, group in groups {
      every member in group.members { identical(some(member), machines.get(member.id)?.member) }
    }

    id = machine.profile.group(rule) else continue
    groups.get_or_insert_by(id, () => Group { id, members: [] }).members.push(machine.member)
  }

  groups.values()
}

// Machines that have the same digest have the same details.
pub spec fn Group.is_consistent(self) -> Bool {
  every a in @members, b in @members, name: Text {
    if a.sections.get(name) is some(first)
        and b.sections.get(name) is some(second)
        and first.digest == second.digest {
      identical(first.details, second.details)
    }
  }
}

pub fn Member.reading(self, setting: Setting) -> Reading {
  claim (result is :unknown) == not @sections.has(setting.section)
  claim if @sections.get(setting.section)?.details is some(details) {
    result == :known(details.settings.get(setting.key))
  } else {
    result is not :known(_)
  }

  section = @sections.get(setting.section) else return :unknown
  details = section.details else return :awaited
  :known(details.settings.get(setting.key))
}

// A machine that differs from most of its peers. A value is none where the setting is absent.
pub data Finding {
  machine: Text,
  name: Text,
  group: Text,
  section: SectionName,
  key: Key,
  value: Text?,
  common: Text?,
  peers: Count,
}

pub Finding is Json { writes_null = true }

pub spec fn Finding.setting(self) -> Setting { Setting { section: @section, key: @key } }

// All that `found` says is true of this group, and most of the machines that reported agree.
pub spec fn Group.bears_out(self, found: Finding) -> Bool {
  setting = found.setting()
  is_odd = found.group == @id and found.value != found.common and any it in @members {
    it.id == found.machine and it.reading(setting) == :known(found.value)
  }

  // The machine itself differs, but isn't one of its own peers.
  is_counted = found.peers.agree
      == @members.count(it => it.reading(setting) == :known(found.common))
    and found.peers.disagree
      == @members.count(it => it.reading(setting).differs_from(found.common)) - 1
    and found.peers.unknown == @members.count(it => not it.sections.has(setting.section))
    and found.peers.awaited == @members.count(it => it.reading(setting) is :awaited)

  is_odd
    and is_counted
    and 2 * found.peers.agree > @members.count(it => it.sections.has(setting.section))
}

// Returns none unless the member at `at` is odd for not having `common`.
pub fn Group.finding(self, at: Size, setting: Setting, common: Text?) -> Finding? {
  require at < @members.size
  claim (result is not none)
    == (@members[at].reading(setting).differs_from(common)
      and 2 * @members.count(it => it.reading(setting) == :known(common))
        > @members.count(it => it.sections.has(setting.section)))

  claim if result is some(found) {
    found.machine == @members[at].id
      and found.setting() == setting
      and found.common == common
      and @members[at].reading(setting) == :known(found.value)
      and @bears_out(found)
  }

  member = @members[at]
  own = member.reading(setting)
  :known(value) = own else return none
  var others = @members.map(it => it.reading(setting))
  others.remove(at)
  prove others.count(it => it == :known(common))
    == @members.count(it => it.reading(setting) == :known(common))
      - if value == common { 1 } else { 0 }
  prove others.count(it => it is :known(other) and other != common)
    == @members.count(it => it.reading(setting).differs_from(common))
      - if value == common { 0 } else { 1 }
  prove others.count(it => it == :unknown)
    == @members.count(it => not it.sections.has(setting.section))
  prove others.count(it => it == :awaited) == @members.count(it => it.reading(setting) is :awaited)
  prove @members.count(it => it.sections.has(setting.section))
    == @members.size - @members.count(it => not it.sections.has(setting.section))
  Finding {
    machine: member.id,
    name: member.name,
    group: @id,
    section: setting.section,
    key: setting.key,
    value,
    common,
    peers: try peer_counts.oddity(own, others, common),
  }
}
