// What "naturally unique" means, in README.md's words. survey.stet is proved against this, so it
// mustn't share that code.
import ./fleet { Finding, Group, Setting }

// How many machines are known to have `value`.
pub spec fn holders(group: Group, setting: Setting, value: Str) -> Int {
  group.members.count(it => it.reading(setting) is :known(some(own)) and own == value)
}

// How many have a value that no peer shares.
pub spec fn lone(group: Group, setting: Setting) -> Int {
  group.members.count(
    it => it.reading(setting) is :known(some(own)) and holders(group, setting, own) == 1
  )
}

pub spec fn with_details(group: Group, section: Str) -> Int {
  group.members.count(it => it.sections.get(section)?.details is not none)
}

pub spec fn has_setting(group: Group, setting: Setting) -> Bool {
  any it in group.members { it.reading(setting) is :known(some(_)) }
}

pub spec fn is_evidence(group: Group, setting: Setting) -> Bool {
  has_setting(group, setting) and with_details(group, setting.section) >= 3
}

pub spec fn lone_in_fleet(groups: [Group], setting: Setting) -> Int {
  groups.sum(group => if is_evidence(group, setting) { lone(group, setting) } else { 0 })
}

pub spec fn compared_in_fleet(groups: [Group], setting: Setting) -> Int {
  groups.sum(group => if is_evidence(group, setting) {
    with_details(group, setting.section)
  } else {
    0
  })
}

pub spec fn is_unique(groups: [Group], setting: Setting) -> Bool {
  2 * lone_in_fleet(groups, setting) > compared_in_fleet(groups, setting)
}

// However uniqueness is judged, nobody is told to take a value that one machine has to itself, or
// one that some other value outnumbers.
pub proof fn common_value_is_shared(group: Group, found: Finding, other: Text) {
  require group.bears_out(found)
  claim if found.common is some(common) {
    holders(group, found.setting(), common) >= 2
      and (other == common
        or holders(group, found.setting(), other) < holders(group, found.setting(), common))
  }

  setting = found.setting()
  common = found.common else return
  prove holders(group, setting, common) == found.peers.agree
  prove other == common
    or holders(group, setting, other) + holders(group, setting, common)
      <= group.members.count(it => it.sections.has(setting.section))
}
