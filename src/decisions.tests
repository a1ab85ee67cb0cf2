import server/saved_state
import ./sections { Digest, Digested, Settings, Summary }
import ./state { Machine }

// Ann's only machine has accepted the lack of 27,500 settings, and now has `lapsed` of them.
fn with_acceptances(lapsed: Int) -> State {
  var state = State {}, settings: Settings = Map(), digests = Map<Text, Digest>()
  for i in 0..27_500 {
    accepted = Decision { id: "{i}", choice: :accept, value: none, common: "1", at: Moment.epoch() }
    state.decisions.put(("ann", "m0", "sshd", "{i}"), Private("ann", accepted))
    if i < lapsed { settings["{i}"] = "1" }
  }

  sent = Digested(settings)
  digests["sshd"] = sent.digest
  state.details.put(("ann", sent.digest), Private("ann", sent.details))
  summary = Summary { at: Moment.epoch(), digests: Frozen.of(digests) }
  state.machines.put(("ann", "m0"), Private("ann", Machine { name: "m0", key_hash: "", summary }))
  state
}

test "a clone's copies have to fit in the quota, but lapsed acceptances need no room" {
  var tx = saved_state.fake_tx("ann", Moment.epoch())
  var fitting = with_acceptances(5_000), too_many = with_acceptances(4_999)
  copy_acceptances(edit fitting, edit tx, "m0", "m1")
  expect fitting.decisions.size() == 50_000
  expect copy_acceptances(edit too_many, edit tx, "m0", "m1") fails error.Error { status: 409, .. }
}
