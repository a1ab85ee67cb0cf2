// These tests break each rule in `State.rules` on purpose. The routes never do, so nothing else
// would notice if a rule were weakened or removed.

// Returns whether the rules let `user_id` make this edit, starting from a State in which Ann has
// the machines m0 and m1.
fn is_allowed(user_id: Str, make_edit: fn(edit State)) -> Bool {
  var before = State {}
  for number in 0..2 { add_machine(edit before, "ann", number) }
  var after = copy before, tx = saved_state.fake_tx(user_id, Moment.epoch())
  make_edit(edit after)
  saved_state.run_rules(before, after, edit tx)
  tx.broken_rule is none
}

fn new_machine(id: Str) -> Machine { Machine { name: "host-{id}", key_hash: id } }

fn add_machine(edit state: State, owner: Str, number: Int) {
  id = "m{number}"
  state.machines.put((owner, id), Private(owner, new_machine(id)))
}

test "only its owner adds or removes a machine" {
  expect is_allowed("ann", state => state.machines.remove(("ann", "m0")))
  expect not is_allowed("bo", state => state.machines.remove(("ann", "m0")))
  expect not is_allowed("bo", state => add_machine(edit state, "ann", 2))
}

test "an agent can edit its own machine, and no other" {
  edited = Private("ann", new_machine("edited"))
  expect is_allowed("m0", state => state.machines.put(("ann", "m0"), edited))
  expect not is_allowed("m1", state => state.machines.put(("ann", "m0"), edited))
  expect not is_allowed("m2", state => add_machine(edit state, "ann", 2))
  expect not is_allowed("m0", state => state.machines.remove(("ann", "m0")))
}

test "only a fleet's owner and agents change its groups" {
  placement =
    Private("ann", Placement { group: "g", packages: Frozen.of(package_groups.Packages([])) })
  expect is_allowed(each("ann", "m1"), state => state.placements.put(("ann", "m0"), placement))
  expect not is_allowed("bo", state => state.placements.put(("ann", "m0"), placement))
  expect not is_allowed("bo", state => state.placements.put(("bo", "m0"), placement))
}

test "only a fleet's owner changes its peer rules" {
  rules = Private("ann", Frozen.of(PeerRules()))
  expect is_allowed("ann", state => state.peer_rules.put("ann", rules))
  expect not is_allowed(each("bo", "m0"), state => state.peer_rules.put("ann", rules))
  expect not is_allowed("bo", state => state.peer_rules.put("bo", rules))
}

fn add_details(edit state: State, count: Int, settings: sections.Settings) {
  details = Private("ann", Frozen.of(Details { settings }))
  for i in 0..count { state.details.put(("ann", "{i}"), details) }
}

test "only a fleet's owner and agents change its details" {
  expect is_allowed(each("ann", "m1"), state => add_details(edit state, 1, Map()))
  expect not is_allowed("bo", state => add_details(edit state, 1, Map()))
}

test "a fleet has at most 128 MB of details" {
  var megabyte = Map<sections.Key, sections.Value>()
  for i in 0..248 { megabyte[i.zero_pad(3)] = "v".repeat(3_964) }
  expect is_allowed("m0", state => add_details(edit state, 128, megabyte))
  expect not is_allowed("m0", state => add_details(edit state, 129, megabyte))
}

fn add_decisions(edit state: State, count: Int) {
  for i in 0..count {
    adopted = Decision { id: "{i}", choice: :adopt, value: "1", common: "2", at: Moment.epoch() }
    state.decisions.put(("ann", "m0", "sshd", "{i}"), Private("ann", adopted))
  }
}

test "only a fleet's owner makes a decision, and not even the machine's own agent" {
  expect is_allowed("ann", state => add_decisions(edit state, 1))
  expect not is_allowed(each("bo", "m0", ""), state => add_decisions(edit state, 1))
}

test "a fleet has at most 50,000 decisions" {
  expect is_allowed("ann", state => add_decisions(edit state, 50_000))
  expect not is_allowed("ann", state => add_decisions(edit state, 50_001))
}

test "a row belongs to the owner in its key" {
  machine = Private("ann", new_machine("m2"))
  expect not is_allowed("bo", state => state.machines.insert(("bo", "m2"), machine))
}

test "a fleet has at most 2,000 machines" {
  expect is_allowed("ann", state => for i in 2..2_000 { add_machine(edit state, "ann", i) })
  expect not is_allowed("ann", state => for i in 2..2_001 { add_machine(edit state, "ann", i) })
}

test "a removed member's rows are deleted, and nobody else's are" {
  var state = State {}, tx = saved_state.fake_tx("ann", Moment.epoch())
  for i in 0..1_500 { add_machine(edit state, "ann", i) }
  add_machine(edit state, "bo", 1_500)
  while state.remove_member(edit tx, "ann") {}
  expect state.machines.all().keys() == [("bo", "m1500")]
}
