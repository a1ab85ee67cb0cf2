// Who may see what. Handlers look inside rows only through a Viewer, which opens one owner's fleet.
part stored

import error
import server/http
import server/private_rows { Private, Reader }
import server/saved_state { Tx }
import ./decision { Decision }
import ./fleet { Finding, Group, Member, Section, Setting }
import ./grouping { Placement }
import ./peer_rules { PeerRules, Profile }
import ./peers { Reading }
import ./sections { Details, Digest, Summary }
import ./state { Machine, State }
import ./uniqueness

pub check Viewer { reader: Reader }

pub fn viewer_for(caller: http.SignedIn<Text>) -> Viewer {
  claim result.reader.owner == caller.id

  Viewer { reader: private_rows.read_as(caller.id) }
}

// Who a change is for, which a handler can't set. Use this inside a change, so that a proof of the
// rules knows it too.
pub fn writer_for(tx: Tx) -> Viewer {
  claim result.reader.owner == tx.user_id

  Viewer { reader: private_rows.read_as(tx.user_id) }
}

// Opens the fleet of the machine that an agent has signed in as. The agent's routes compare it
// with its peers, but only answer about its own machine.
pub fn agent_for(state: State, machine_id: Str) -> Viewer {
  claim if succeeds {
    state.machines.row((result.reader.owner, machine_id)) is not none
  }

  ((owner, _), _) =
    state.machines.find(it => it.id, machine_id) else fail error.new(401, code: "key_revoked")
  Viewer { reader: private_rows.read_as(owner) }
}

pub fn Viewer.owner(self) -> Str { @reader.owner }

// Looks inside a row that was found under the viewer's owner.
pub fn Viewer.open<T>(self, stored: Private<T>) -> read T {
  from stored
  claim stored.owner == @reader.owner

  stored.read(@reader) else panic("the row is in another owner's fleet")
}

// Someone else's machine gets 404, as if it didn't exist.
pub fn Viewer.machine(self, state: State, id: Str) -> Machine {
  @open(error.found(state.machines.get((@owner(), id))))
}

pub fn Viewer.peer_rules(self, state: State) -> Frozen<PeerRules> {
  @open(state.peer_rules.get(@owner()) else return Frozen.of(PeerRules()))
}

pub fn Viewer.placement(self, state: State, id: Str) -> Placement? {
  @open(try state.placements.get((@owner(), id)))
}

pub fn Viewer.profile(self, state: State, id: Str) -> Profile {
  Profile { labels: @machine(state, id).labels, package_group: @placement(state, id)?.group }
}

// By machine id.
pub fn Viewer.placements(self, state: State) -> Map<Text, Placement> {
  claim every id: Text { result.get(id) == @stored_placement(state, id) }

  var found = Map<Text, Placement>()
  for row in state.placements.all().under(@owner()) {
    invariant every id: Text {
      if _rest.rows_left().has((@owner(), id)) {
        not found.has(id)
      } else {
        found.get(id) == @stored_placement(state, id)
      }
    }

    found[row.key().1] = @open(row.value())
  }

  found
}

// The latest summaries of each group's machines, by the group's id.
pub fn Viewer.summaries_by_group(self, state: State) -> Map<Text, List<Summary>> {
  var groups = Map<Text, List<Summary>>()
  for row in state.placements.all().under(@owner()) {
    summary = @machine(state, row.key().1).summary else continue
    groups.get_or_insert(@open(row.value()).group, []).push(summary)
  }

  groups
}

// A machine as it's known at `now`, with every section or just `only`.
pub fn Viewer.member(self, state: State, id: Str, now: Moment, only: Str? = none) -> Member {
  claim if succeeds { result.id == id }
  claim if succeeds {
    every name: Text {
      result.sections.get(name)?.digest
        == if only is none or only == name { @stored_digest(state, id, name, now) } else { none }
    }
  }

  claim if succeeds { @has_stored_readings(state, result, now, only) }

  machine = @machine(state, id)
  digests = machine.summary?.known_digests(now, only) else []

  // The proof in privacy.stet can follow a list's `map` through the details, but not a loop.
  known = digests.map(((name, digest)) => {
    details = state.details.get((@owner(), digest)).map(stored => copy @open(stored))
    (copy name, Section { digest, details })
  })

  Member { id, name: machine.name, sections: Map.of_pairs(known) }
}

pub fn Viewer.fleet(self, state: State, now: Moment, only: Str? = none) -> List<Group> {
  claim if succeeds { @is_stored_fleet(state, result, now, only) }
  claim if succeeds {
    every group in result { group.is_consistent() }
  }

  var groups = Map<Text, Group>()
  placements = @placements(state)
  for id, placement in placements {
    invariant every key, group in groups { group.id == key }
    invariant every other: Text {
      if not _rest.has(other) and @stored_placement(state, other) is some(placed) {
        groups.has(placed.group)
      }
    }

    invariant every key, group in groups {
      every other: Text {
        group.members.count(member => member.id == other)
          == if not _rest.has(other) and @stored_placement(state, other)?.group == key {
            1
          } else {
            0
          }
      }
    }

    invariant every _, group in groups {
      every member in group.members { @has_stored_readings(state, member, now, only) }
    }

    edit group = groups.get_or_insert(placement.group, Group { id: placement.group, members: [] })
    group.members.push(@member(state, id, now, only))
  }

  groups.values()
}

pub fn Viewer.decision(self, state: State, id: Str, setting: Setting) -> Decision? {
  claim result == @stored_decision(state, id, setting)

  @open(try state.decisions.get((@owner(), id, setting.section, setting.key)))
}
