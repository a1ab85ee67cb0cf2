// Turns an owner's adoptions into the corrections that an agent receives. Nothing here looks at a
// machine's peers, so no majority can change it.
import json { Json }
import ./access { Viewer }
import ./fleet { Member, Setting }
import ./peer_counts { Reading }
import ./sections { Key, SectionName }
import ./state { State }

// A value is none where the setting is absent, so a `desired` of none means to remove it.
pub data Correction { section: SectionName, key: Key, current: Text?, desired: Text? }
pub Correction is Json { writes_null = true }

pub spec fn Correction.setting(self) -> Setting { Setting { section: @section, key: @key } }

// The owner's stored adoption has these very values, and `reading` shows the one to be replaced.
pub spec fn Correction.is_due(
  self,
  state: State,
  viewer: Viewer,
  id: Str,
  reading: Reading,
) -> Bool {
  viewer.stored_decision(state, id, @setting()) is some(approved)
    and approved.choice is :adopt
    and approved.value == @current
    and approved.common == @desired
    and reading == :known(@current)
}

// For claims, which mustn't take their limit from `bytes`.
pub spec fn total_bytes(all: [Correction]) -> Int {
  all.sum(
    it => it.section.size + it.key.size + (it.current else "").size + (it.desired else "").size
  )
}

fn Correction.bytes(self) -> Int {
  @section.size + @key.size + (@current?.size else 0) + (@desired?.size else 0)
}

// A machine's adoptions can add up to hundreds of megabytes, which is more than a request may send.
const full_reply_bytes = 4_000_000

// Any that don't fit in one reply follow once these have been applied or withdrawn.
pub fn pending_for(state: State, viewer: Viewer, machine: Member) -> List<Correction> {
  claim every it in result {
    it.is_due(state, viewer, machine.id, machine.reading(it.setting()))
  }

  claim total_bytes(result) >= 4_000_000 or every it: Correction {
    if it.is_due(state, viewer, machine.id, machine.reading(it.setting())) { result.has(it) }
  }

  var pending = List<Correction>(), bytes = 0
  keys = state.decisions.all().under((viewer.owner(), machine.id)).keys()
  for done, (_, _, section, key) in keys {
    invariant bytes == total_bytes(pending)
    invariant every it: Correction {
      if it.is_due(state, viewer, machine.id, machine.reading(it.setting()))
          and keys[..done].has((viewer.owner(), machine.id, it.section, it.key)) {
        pending.has(it)
      }
    }

    if bytes >= full_reply_bytes { break }
    due = correction(state, viewer, machine, Setting { section, key }) else continue
    bytes += due.bytes()
    pending.push(due)
  }

  pending
}

fn correction(state: State, viewer: Viewer, machine: Member, setting: Setting) -> Correction? {
  // There's one exactly if the owner adopted a value here, and the machine is known to have the one
  // that they meant to replace.
  claim if viewer.decision(state, machine.id, setting) is some(approved)
      and approved.choice is :adopt
      and machine.reading(setting) == :known(approved.value) {
    result == Correction {
      section: setting.section,
      key: setting.key,
      current: approved.value,
      desired: approved.common,
    }
  } else {
    result is none
  }

  decision = try viewer.decision(state, machine.id, setting)
  if decision.status(machine.reading(setting)) is not :pending { return none }
  Correction {
    section: setting.section,
    key: setting.key,
    current: decision.value,
    desired: decision.common,
  }
}
