// Who may see what. Handlers look inside rows only through a Viewer, which opens one owner's fleet.
part stored, proofs/access

import error
import server/http
import server/private_rows { Private, Reader }
import server/saved_state { Tx }
import ./decision { Decision }
import ./fleet { Candidate, Finding, Fleet, Group, Member, Section, Setting }
import ./group_spec
import ./package_groups { Placement }
import ./peer_counts { Reading }
import ./peer_rules { PeerRules, Profile, Rule }
import ./sections { Details, Digest }
import ./state { Machine, State }
import ./uniqueness

pub check Viewer { reader: Reader }

pub fn viewer_for(caller: http.SignedIn<Text>) -> Viewer {
  claim result.reader.owner == caller.id

  Viewer { reader: private_rows.read_as(caller.id) }
}

// Who a change is for, which a handler can't set. Use this inside a change, so that a proof of the
// rules knows it too.
pub fn writer_for(tx: Tx) -> Viewer {
  claim result.reader.owner == tx.user_id

  Viewer { reader: private_rows.read_as(tx.user_id) }
}

// Opens the fleet of the machine that an agent has signed in as. The agent's routes compare it
// with its peers, but only answer about its own machine.
pub fn agent_for(state: State, machine_id: Str) -> Viewer {
  claim if succeeds {
    state.machines.row((result.reader.owner, machine_id)) is not none
  }

  ((owner, _), _) =
    state.machines.find(it => it.id, machine_id) else fail error.new(401, code: "key_revoked")
  Viewer { reader: private_rows.read_as(owner) }
}

pub fn Viewer.owner(self) -> Str { @reader.owner }

// Looks inside a row that was found under the viewer's owner.
pub fn Viewer.open<T>(self, stored: Private<T>) -> read T {
  from stored
  claim stored.owner == @reader.owner

  stored.read(@reader) else panic("the row is in another owner's fleet")
}

// Someone else's machine gets 404, as if it didn't exist.
pub fn Viewer.machine(self, state: State, id: Str) -> Machine {
  @open(error.found(state.machines.get((@owner(), id))))
}

// Fails with 404 unless the fleet has this machine.
pub fn Viewer.check_has_machine(self, state: State, id: Str) {
  if not state.machines.has((@owner(), id)) { fail error.not_found() }
}

pub fn Viewer.count_silent(self, state: State, now: Moment) -> Int {
  claim if succeeds {
    result
      == state.machines.all().under(@owner()).keys().count(((_, id)) => @is_silent(state, id, now))
  }

  keys = state.machines.all().under(@owner()).keys()
  keys.count(((_, id)) => @machine(state, id).is_silent(now))
}

pub fn Viewer.peer_rules(self, state: State) -> Frozen<PeerRules> {
  claim every section: Text {
    @stored_rule(state, section) == (result.sections.get(section) else result.default)
  }

  @open(state.peer_rules.get(@owner()) else return Frozen.of(PeerRules()))
}

pub fn Viewer.placement(self, state: State, id: Str) -> Placement? {
  @open(try state.placements.get((@owner(), id)))
}

pub fn Viewer.profile(self, state: State, id: Str) -> Profile {
  Profile { labels: @machine(state, id).labels, package_group: @placement(state, id)?.group }
}

// By machine id.
pub fn Viewer.placements(self, state: State) -> Map<Text, Placement> {
  claim every id: Text { result.get(id) == @stored_placement(state, id) }

  var found = Map<Text, Placement>()
  for row in state.placements.all().under(@owner()) {
    invariant every id: Text {
      if _rest.rows_left().has((@owner(), id)) {
        not found.has(id)
      } else {
        found.get(id) == @stored_placement(state, id)
      }
    }

    found[row.key().1] = @open(row.value())
  }

  found
}

// A machine as it's known at `now`, with every section or just `only`.
pub fn Viewer.member(self, state: State, id: Str, now: Moment, only: Str? = none) -> Member {
  claim if succeeds { result.id == id }
  claim if succeeds {
    every name: Text {
      result.sections.get(name)?.digest
        == if only is none or only == name { @stored_digest(state, id, name, now) } else { none }
    }
  }

  claim if succeeds { @has_stored_readings(state, result, now, only) }

  machine = @machine(state, id)
  digests = machine.summary?.known_digests(now, only) else []

  // The proof in privacy.stet can follow a list's `map` through the details, but not a loop.
  known = digests.map(((name, digest)) => {
    details = state.details.get((@owner(), digest)).map(stored => copy @open(stored))
    (copy name, Section { digest, details })
  })

  Member { id, name: machine.name, sections: Map.of_pairs(known) }
}

// By machine id.
fn Viewer.candidates(self, state: State, now: Moment, only: Str?) -> Map<Text, Candidate> {
  claim if succeeds { @are_stored_candidates(state, result, now, only) }

  var machines = Map<Text, Candidate>()
  keys = state.machines.all().under(@owner()).keys()
  for done, (_, id) in keys {
    invariant every other: Text { machines.has(other) == keys[..done].has((@owner(), other)) }
    invariant every other, it in machines {
      @stored_machine(state, other) is not none
        and @is_stored_candidate(state, other, it, now, only)
    }

    member = Frozen.of(@member(state, id, now, only))
    machines[id] = Candidate { profile: @profile(state, id), member }
  }

  machines
}

// The fleet as it's known at `now`, with every section or just `only`.
pub fn Viewer.fleet(self, state: State, now: Moment, only: Str? = none) -> Fleet {
  claim if succeeds {
    every section: Text {
      if only is none or only == section {
        @are_stored_groups(state, result.groups(section), section, now)
      }
    }
  }

  claim if succeeds { result.is_consistent() }

  machines = @candidates(state, now, only)
  rules = @peer_rules(state)
  if only is some(section) {
    return Fleet { by_default: @groups(state, machines, rules.rule_for(section), now, only) }
  }

  var by_section = Map<Text, List<Group>>()
  for section, rule in rules.sections {
    invariant every name: Text {
      by_section.has(name) == (rules.sections.has(name) and not _rest.has(name))
    }

    invariant every name, groups in by_section {
      @are_stored_groups(state, groups, name, now)
        and every group in groups { group.is_consistent() }
    }

    by_section[section] = @groups(state, machines, rule, now, only)
  }

  Fleet { by_default: @groups(state, machines, rules.default, now, only), by_section }
}

fn Viewer.groups(
  self,
  state: State,
  machines: Map<Text, Candidate>,
  rule: Rule,
  now: Moment,
  only: Str?,
) -> List<Group> {
  proved require @are_stored_candidates(state, machines, now, only)
  claim every group in result { group.is_consistent() }
  claim every section: Text {
    if (only is none or only == section) and @stored_rule(state, section) == rule {
      @are_stored_groups(state, result, section, now)
    }
  }

  fleet.groups_by(rule, machines)
}

pub fn Viewer.decision(self, state: State, id: Str, setting: Setting) -> Decision? {
  claim result == @stored_decision(state, id, setting)

  @open(try state.decisions.get((@owner(), id, setting.section, setting.key)))
}
