// Turns an owner's adoptions into the corrections that an agent receives. Nothing here looks at a
// machine's peers, so no majority can change it.
import json { Json }
import ./access { Viewer }
import ./fleet { Member, Setting }
import ./state { State }

// A value is none where the setting is absent, so a `desired` of none means to remove it.
pub data Correction { section: Text, key: Text, current: Text?, desired: Text? }
pub Correction is Json { writes_null = true }

pub fn pending_for(state: State, viewer: Viewer, machine: Member) -> List<Correction> {
  // The owner approved this very change on this machine, and it still has the value that they saw.
  claim every it in result {
    state.decisions.row((viewer.owner(), machine.id, it.section, it.key)) is some(stored)
      and viewer.open(stored).choice is :adopt
      and viewer.open(stored).value == it.current
      and viewer.open(stored).common == it.desired
      and machine.sections.get(it.section)?.details is some(details)
      and details.settings.get(it.key) == it.current
  }

  var corrections = List<Correction>()
  for ((_, _, section, key), stored) in state.decisions.all()
      .under((viewer.owner(), machine.id))
      .to_list() {
    decision = viewer.open(stored)
    if decision.status(machine.reading(Setting { section, key })) is :pending {
      corrections.push(Correction {
        section,
        key,
        current: decision.value,
        desired: decision.common,
      })
    }
  }

  corrections
}
