// What's known of a fleet's machines between reading them and grouping them.
part of access

// `machines` has each of the fleet's machines as it stands at `now`, and no others.
spec fn Viewer.are_stored_candidates(
  self,
  state: State,
  machines: Map<Text, Candidate>,
  now: Moment,
  only: Str?,
) -> Bool {
  has_each = every id: Text { machines.has(id) == (@stored_machine(state, id) is not none) }
  has_each and every id, it in machines { @is_stored_candidate(state, id, it, now, only) }
}

spec fn Viewer.is_stored_candidate(
  self,
  state: State,
  id: Str,
  machine: Candidate,
  now: Moment,
  only: Str?,
) -> Bool {
  machine.member.id == id
    and identical(some(machine.profile.labels), @stored_machine(state, id)?.labels)
    and machine.profile.package_group == @stored_placement(state, id)?.group
    and @has_stored_readings(state, machine.member, now, only)
}
