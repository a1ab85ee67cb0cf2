import server/saved_state
import ./sections { Digested, Settings }
import ./testing/builders { put_machine }

// Ann's only machine has accepted the lack of 27,500 settings, and now has `lapsed` of them.
fn with_acceptances(lapsed: Int) -> State {
  var state = State {}, settings: Settings = Map()
  for i in 0..27_500 {
    accepted = Decision { id: "{i}", choice: :accept, value: none, common: "1", at: Moment.epoch() }
    state.decisions.put(("ann", "m0", "s0", "{i}"), Private("ann", accepted))
    if i < lapsed { settings["{i}"] = "1" }
  }

  put_machine(edit state, "m0", [Digested(settings)])
  state
}

test "a clone's copies have to fit in the quota, but lapsed acceptances need no room" {
  var tx = saved_state.fake_tx("ann", Moment.epoch())
  var fitting = with_acceptances(5_000), too_many = with_acceptances(4_999)
  copy_acceptances(edit fitting, edit tx, "m0", "m1")
  expect fitting.decisions.size() == 50_000
  expect copy_acceptances(edit too_many, edit tx, "m0", "m1") fails error.Error { status: 409, .. }
}
