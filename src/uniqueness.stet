// What "naturally unique" and "own key" mean, in README.md's words. census.stet, spreads.stet,
// own_keys.stet and norms.stet are proved against this, so it mustn't share their code.
import ./fleet { Finding, Group, Setting }
import ./sections { Details }

// How many machines are known to have `value`.
pub spec fn holders(group: Group, setting: Setting, value: Str) -> Int {
  group.members.count(it => it.reading(setting) is :known(some(own)) and own == value)
}

// How many have a value that no peer shares.
pub spec fn lone(group: Group, setting: Setting) -> Int {
  group.members.count(
    it => it.reading(setting) is :known(some(own)) and holders(group, setting, own) == 1
  )
}

pub spec fn with_details(group: Group, section: Str) -> Int {
  group.members.count(it => it.sections.get(section)?.details is not none)
}

pub spec fn has_setting(group: Group, setting: Setting) -> Bool {
  any it in group.members { it.reading(setting) is :known(some(_)) }
}

pub spec fn is_evidence(group: Group, setting: Setting) -> Bool {
  has_setting(group, setting) and with_details(group, setting.section) >= 3
}

pub spec fn lone_in_fleet(groups: [Group], setting: Setting) -> Int {
  groups.sum(group => if is_evidence(group, setting) { lone(group, setting) } else { 0 })
}

pub spec fn compared_in_fleet(groups: [Group], setting: Setting) -> Int {
  groups.sum(group => if is_evidence(group, setting) {
    with_details(group, setting.section)
  } else {
    0
  })
}

pub spec fn is_unique(groups: [Group], setting: Setting) -> Bool {
  2 * lone_in_fleet(groups, setting) > compared_in_fleet(groups, setting)
}

// How many machines are known to have `key`, with any value. If that's one, it's that one's own.
pub spec fn key_holders(group: Group, section: Str, key: Str) -> Int {
  group.members.count(
    it => it.sections.get(section)?.details is some(details) and details.settings.has(key)
  )
}

pub spec fn has_own_key(group: Group, section: Str, details: Details, value: Str) -> Bool {
  any key, own in details.settings { own == value and key_holders(group, section, key) == 1 }
}

// How many machines have an own key with `value`.
pub spec fn with_own_key(group: Group, section: Str, value: Str) -> Int {
  group.members.count(it => {
    it.sections.get(section)?.details is some(details)
      and has_own_key(group, section, details, value)
  })
}

pub spec fn is_usual_for_own_keys(group: Group, section: Str, value: Str) -> Bool {
  machines = with_own_key(group, section, value)
  machines >= 3 and 2 * machines > with_details(group, section)
}

// It's one machine's own key, and most of the group have one with the same value.
pub spec fn is_usual_own_key(group: Group, setting: Setting) -> Bool {
  key_holders(group, setting.section, setting.key) == 1 and any it in group.members {
    it.reading(setting) is :known(some(value))
      and is_usual_for_own_keys(group, setting.section, value)
  }
}

// However uniqueness is judged, nobody is told to take a value that one machine has to itself, or
// one that some other value outnumbers.
pub proof fn common_value_is_shared(group: Group, found: Finding, other: Text) {
  require group.bears_out(found)
  claim if found.common is some(common) {
    holders(group, found.setting(), common) >= 2
      and (other == common
        or holders(group, found.setting(), other) < holders(group, found.setting(), common))
  }

  setting = found.setting()
  common = found.common else return
  prove holders(group, setting, common) == found.peers.agree
  prove other == common
    or holders(group, setting, other) + holders(group, setting, common)
      <= group.members.count(it => it.sections.has(setting.section))
}
