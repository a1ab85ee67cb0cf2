// How an owner says which machines are peers, section by section.
import json { Json }
import ./labels { LabelName }
import ./sections { SectionName }

pub type LabelNames = List<LabelName>
  where it.size <= 8 and it.all(name => it.count(other => other == name) == 1),
    "can have at most 8 names, all different"

// Machines are peers if they have the same values for these labels. None means the package groups.
pub type Rule = LabelNames?

pub type SectionRules = Map<SectionName, Rule> where it.size <= 64, "can have at most 64 sections"

// Each list is in order of name.
pub data PeerRules { default: Rule, sections: SectionRules }
pub PeerRules is Json { writes_null = true }

pub fn PeerRules.new(take default: Rule = none, take sections: SectionRules = Map()) -> PeerRules {
  sort(edit default)
  for _, edit rule in sections { sort(edit rule) }
  PeerRules { default, sections }
}

fn sort(edit rule: Rule) {
  if edit rule is some(names) { names.sort() }
}
