// Proves that an agent's work gives away none of the details that other machines have sent. Nothing
// calls this code.
import error
import server/private_rows { Private }
import ./access { Viewer }
import ./agents { Work }
import ./sections { Details }
import ./state { State }

type Outcome = replied(Work) | refused(error.Error)

fn outcome_of(state: State, viewer: Viewer, id: Str, now: Moment) -> Outcome {
  :replied(agents.work_for(state, viewer, id, now) catch refusal { return :refused(refusal) })
}

// Adding, changing or removing details makes no difference to the reply or the refusal, unless
// they're under one of the machine's own digests in its own fleet.
pub fn other_details_change_no_work(
  edit state: State,
  viewer: Viewer,
  id: Str,
  now: Moment,
  key: (Text, Text),
  other: Private<Frozen<Details>>?,
) -> ProofOnly<Bool> fails nothing {
  claim result

  spec is_own = key.0 == viewer.owner()
    and any section: Text { viewer.stored_digest(state, id, section, now) == key.1 }
  spec was = state
  before = outcome_of(state, viewer, id, now)
  if other is some(row) { state.details.put(key, row) } else { state.details.remove(key) }
  after = outcome_of(state, viewer, id, now)
  prove if not is_own
      and viewer.member(was, id, now) returns a
      and viewer.member(state, id, now) returns b {
    identical(a, b)
  }

  proof_only(is_own or identical(before, after))
}
