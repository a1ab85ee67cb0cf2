// What a change may put inside a fleet's rows. `State.rules` has each of these proved for every
// route, fleet and row.
import ./access { Viewer }
import ./fleet { Finding, Setting }
import ./group_spec
import ./state { State }

// So no agent can put words in another's mouth.
pub spec fn details_match_digest(before: State, after: State, viewer: Viewer, digest: Str) -> Bool {
  details = viewer.stored_details(after, digest) else return true
  identical(some(details), viewer.stored_details(before, digest)) or details.digest() == digest
}

// New details count toward the share of the machine that sent them, and leave it within that.
pub spec fn upload_fits_share(
  before: State,
  after: State,
  viewer: Viewer,
  digest: Str,
  user_id: Str,
) -> Bool {
  is_new = viewer.stored_details(before, digest) is none
    and viewer.stored_details(after, digest) is not none
  if not is_new { return true }
  summary = viewer.stored_machine(after, user_id)?.summary else return false
  summary.digests.any((_, own) => own == digest)
    and viewer.stored_weight(after, summary.digests.values()) <= 16_000_000
}

// A machine's summary and packages come from its own agent, which can't date a summary, or change
// its machine's name or key.
pub spec fn only_own_agent_reports(
  before: State,
  after: State,
  viewer: Viewer,
  id: Str,
  user_id: Str,
  now: Moment,
) -> Bool {
  was = viewer.stored_machine(before, id)
  keeps_machine = match viewer.stored_machine(after, id) {
    none => true
    some(machine) => {
      (identical(machine.summary, was?.summary) or (user_id == id and machine.summary?.at == now))
        and (user_id == viewer.owner()
          or (machine.name == was?.name and machine.key_hash == was?.key_hash))
    }
  }

  packages = viewer.stored_placement(after, id)?.packages
  keeps_machine
    and (user_id == id
      or packages is none
      or packages == viewer.stored_placement(before, id)?.packages)
}

// Nobody but the owner changes the peer rules or a machine's labels. Where those decide a machine's
// group, nobody else moves it.
pub spec fn only_owner_sets_peers(
  before: State,
  after: State,
  viewer: Viewer,
  id: Str,
  section: Str,
  user_id: Str,
) -> Bool {
  if user_id == viewer.owner() { return true }
  labels = viewer.stored_machine(before, id)?.labels
  keeps_both = identical(viewer.stored_peer_rules(after), viewer.stored_peer_rules(before))
    and identical(viewer.stored_machine(after, id)?.labels, labels)
  is_decided = labels is some(own)
    and group_spec.label_group(viewer.stored_rule(before, section), own) is not none
  keeps_both
    and (not is_decided
      or viewer.stored_group(after, id, section) == viewer.stored_group(before, id, section))
}

// A change that saves peer rules, or labels for `labeled`, leaves every decision as it was, and
// every reading too. Those are all that a status or a correction goes by. But a machine that's
// being enrolled with its first labels may be given acceptances, as `decision_answers_finding`
// says.
pub spec fn peers_change_no_decision(
  before: State,
  after: State,
  viewer: Viewer,
  labeled: Str,
  id: Str,
  setting: Setting,
  now: Moment,
) -> Bool {
  rules = viewer.stored_peer_rules(after)
  labels = viewer.stored_machine(after, labeled)?.labels
  changes_peers = (rules is not none and not identical(rules, viewer.stored_peer_rules(before)))
    or (labels is not none
      and not identical(labels, viewer.stored_machine(before, labeled)?.labels))
  is_enrolled_with_it = id == labeled
    and identical(rules, viewer.stored_peer_rules(before))
    and viewer.stored_decision(before, id, setting) is none
    and is_copied_acceptance(before, after, viewer, id, setting, now)
  keeps_decision =
    viewer.stored_decision(after, id, setting) == viewer.stored_decision(before, id, setting)
  not changes_peers
    or ((keeps_decision or is_enrolled_with_it)
      and viewer.stored_reading(after, id, setting, now)
        == viewer.stored_reading(before, id, setting, now))
}

// A decision is only saved for a finding that stands at that moment, with the same two values, or
// as a new machine's copy of an acceptance. So an adoption always answers its own machine's
// finding.
pub spec fn decision_answers_finding(
  before: State,
  after: State,
  viewer: Viewer,
  id: Str,
  setting: Setting,
  now: Moment,
) -> Bool {
  decision = viewer.stored_decision(after, id, setting) else return true
  if is_copied_acceptance(before, after, viewer, id, setting, now) { return true }
  decision == viewer.stored_decision(before, id, setting) or any found: Finding {
    found.machine == id
      and found.setting() == setting
      and found.value == decision.value
      and found.common == decision.common
      and viewer.stands(before, found, now)
  }
}

// The change enrolls this machine, with an acceptance that its fleet already had for that setting,
// and that hadn't lapsed.
spec fn is_copied_acceptance(
  before: State,
  after: State,
  viewer: Viewer,
  id: Str,
  setting: Setting,
  now: Moment,
) -> Bool {
  copied = viewer.stored_decision(after, id, setting) else return false
  viewer.stored_machine(before, id) is none
    and viewer.stored_machine(after, id) is not none
    and copied.choice is :accept
    and any original: Text {
      copied.is_copy_of(viewer.stored_decision(before, original, setting), now)
        and viewer.has_live_acceptance(before, original, setting, now)
    }
}
