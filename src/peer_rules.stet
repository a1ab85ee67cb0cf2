// How an owner says which machines are peers, section by section.
import json { Json }
import ./group_spec
import ./labels { LabelName, Labels }
import ./sections { SectionName }

pub type LabelNames = List<LabelName>
  where it.size <= 8 and it.all(name => it.count(other => other == name) == 1),
    "can have at most 8 names, all different"

// Machines are peers if they have the same values for these labels. None means the package groups.
pub type Rule = LabelNames?

pub type SectionRules = Map<SectionName, Rule> where it.size <= 64, "can have at most 64 sections"

// Each list is in order of name.
pub data PeerRules { default: Rule, sections: SectionRules }
pub PeerRules is Json { writes_null = true }

pub fn PeerRules.new(take default: Rule = none, take sections: SectionRules = Map()) -> PeerRules {
  sort(edit default)
  for _, edit rule in sections { sort(edit rule) }
  PeerRules { default, sections }
}

fn sort(edit rule: Rule) {
  // allow(slow-guard): a list has at most 8 names.
  if edit rule is some(names) { names.sort() }
}

pub fn PeerRules.rule_for(self, section: Str) -> read Rule {
  from self

  @sections.get(section) else @default
}

// All that decides which groups a machine is in.
pub data Profile { labels: Frozen<Labels>, package_group: Text? }

// The id of the machine's group, for the sections that go by `rule`.
pub fn Profile.group(self, rule: Rule) -> Text? {
  claim result?.bytes == group_spec.group(rule, @labels, @package_group)

  if rule is some(names) and names.all(name => @labels.has(name)) {
    return label_group(names, @labels)
  }

  @package_group
}

// A package group's id comes from the store in hex, so it's never one of these.
fn label_group(names: [LabelName], labels: Labels) -> Text {
  if names.is_empty() { return "all" }
  var id = ""
  for at, name in names {
    invariant id.bytes == group_spec.pairs(names[..at], labels)

    if at > 0 { id.add(",") }
    id.add("{name}={labels[name]}")
  }

  id
}
