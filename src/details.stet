// Which sections the service asks an agent to send in full, and how long it keeps them. Details
// are stored by their digest, so one upload serves every machine in the fleet that has the same.
import server/private_rows { Private }
import ./access { Viewer }
import ./fleet { Member }
import ./grouping { quorum }
import ./sections { Digested, Summary }
import ./state { State }

// `group` has the summaries of a machine's whole group, including its own.
fn is_disputed(group: [Summary], section: Str, now: Moment) -> Bool {
  digests = group.filter_map(summary => summary.digest(section, now))
  digests.size >= quorum and digests.any(digest => digest != digests[0])
}

// The sections that a machine's agent should send. The usual side of a dispute is asked as well as
// the odd one, until one of its machines has answered. A section that the owner has decided about
// is asked for even if it's undisputed, since only its details show whether a correction is due.
pub fn wanted_from(state: State, viewer: Viewer, machine: Member, now: Moment) -> List<Text> {
  group = viewer.group_of(state, machine.id).filter_map(id => viewer.machine(state, id).summary)
  awaited = machine.sections.keys().filter(name => machine.sections[name].details is none)
  awaited.sorted().filter(section => {
    state.decisions.count_under((viewer.owner(), machine.id, section)) > 0
      or is_disputed(group, section, now)
  })
}

pub fn save(edit state: State, viewer: Viewer, sent: Digested) {
  key = (viewer.owner(), sent.digest[..])
  if not state.details.has(key) {
    state.details.insert(key, Private(viewer.owner(), sent.details))
  }
}

// Call this after replacing or removing a summary, to delete the details that only it referred to.
pub fn release(edit state: State, owner: Str, former: Summary?) {
  summary = former else return
  for _, digest in summary.digests {
    is_unused = state.machines.count_by(it => it.digest, (owner, digest)) == 0
    if is_unused { state.details.remove((owner, digest)) }
  }
}
