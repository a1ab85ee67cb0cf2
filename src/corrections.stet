// Turns an owner's adoptions into the corrections that an agent receives. Nothing here looks at a
// machine's peers, so no majority can change it.
import json { Json }
import ./access { Viewer }
import ./fleet { Member, Setting }
import ./sections { Key, SectionName }
import ./state { State }

// A value is none where the setting is absent, so a `desired` of none means to remove it.
pub data Correction { section: SectionName, key: Key, current: Text?, desired: Text? }
pub Correction is Json { writes_null = true }

pub fn pending_for(state: State, viewer: Viewer, machine: Member) -> List<Correction> {
  claim every it in result {
    correction(state, viewer, machine, Setting { section: it.section, key: it.key }) == it
  }

  keys = state.decisions.all().under((viewer.owner(), machine.id)).keys()
  keys.filter_map(((_, _, section, key)) => correction(state, viewer, machine, Setting {
    section,
    key,
  }))
}

fn correction(state: State, viewer: Viewer, machine: Member, setting: Setting) -> Correction? {
  // There's one exactly if the owner adopted a value here, and the machine is known to have the one
  // that they meant to replace.
  claim if viewer.decision(state, machine.id, setting) is some(approved)
      and approved.choice is :adopt
      and machine.reading(setting) == :known(approved.value) {
    result == Correction {
      section: setting.section,
      key: setting.key,
      current: approved.value,
      desired: approved.common,
    }
  } else {
    result is none
  }

  decision = try viewer.decision(state, machine.id, setting)
  if decision.status(machine.reading(setting)) is not :pending { return none }
  Correction {
    section: setting.section,
    key: setting.key,
    current: decision.value,
    desired: decision.common,
  }
}
