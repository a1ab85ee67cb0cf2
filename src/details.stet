// Stores the details that agents send, within each machine's share, for as long as a summary refers
// to them. They're stored by digest, so one upload serves every machine in the fleet that has them.
import error
import server/private_rows { Private }
import ./access { Viewer }
import ./sections { Digested, Summary }
import ./state { State }

const share_bytes = 16_000_000

// `summary` is the sender's latest. Other machines' uploads can take it over its share, so details
// that the fleet already has are never refused.
pub fn save(edit state: State, viewer: Viewer, summary: Summary, sent: Digested) {
  key = (viewer.owner(), sent.digest[..])
  if state.details.has(key) { return }
  state.details.insert(key, Private(viewer.owner(), sent.details))
  if share_taken(state, viewer, summary) > share_bytes {
    fail error.conflict("A machine can store at most 16 MB of details.")
  }
}

fn share_taken(state: State, viewer: Viewer, summary: Summary) -> Int {
  claim result == viewer.stored_weight(state, summary.digests.values())

  digests = summary.digests.values()
  var total = 0
  for done, digest in digests {
    invariant total == viewer.stored_weight(state, digests[..done])

    if digests[..done].has(digest) { continue }
    stored = state.details.get((viewer.owner(), digest)) else continue
    total += viewer.open(stored).weight()
  }

  total
}

// Call this after replacing or removing a summary, to delete the details that only it referred to.
pub fn release(edit state: State, owner: Str, former: Summary?) {
  summary = former else return
  for _, digest in summary.digests {
    is_unused = state.machines.count_by(it => it.digest, (owner, digest)) == 0
    if is_unused { state.details.remove((owner, digest)) }
  }
}
