// Keeps each machine in a package group, and lets an owner set the peer rules and see the groups.
import error
import json { Json }
import server/http { Request, Response, SignedIn }
import server/private_rows { Private }
import server/saved_state { Tx }
import server/verbs { Verbs }
import ./access { Viewer }
import ./grouping { Packages, Placement }
import ./peer_rules { PeerRules, Rule, SectionRules }
import ./sections { SectionName }
import ./state { database, State }

pub fn add_routes(edit router: http.Router<Text>) {
  router.read("GET /groups", list)
  router.read("GET /peer-rules", show_rules)
  router.write("PUT /peer-rules", put_rules)
}

// Saves the packages that the change's agent has reported, and regroups its machine if they're new.
pub fn regroup(edit state: State, edit tx: Tx, viewer: Viewer, packages: Frozen<Packages>) {
  if viewer.placement(state, tx.user_id)?.packages == packages { return }
  fleet = viewer.placements(state)
  new_group = tx.new_id()
  (group, strays) = grouping.place(fleet, tx.user_id, packages, new_group)
  owner = viewer.owner()
  state.placements.put((owner, tx.user_id), Private(owner, Placement { group, packages }))
  for id in strays {
    invariant every anyone: Viewer, other: Text {
      other == tx.user_id
        or anyone.stored_placement(state, other)?.packages
          == anyone.stored_placement(old state, other)?.packages
    }

    state.placements.put((owner, id), Private(owner, Placement { ..fleet[id], group }))
  }
}

data MemberView { id: Text, name: Text }
data GroupView { id: Text, machines: List<MemberView> }
data GroupsView is Json { items: List<GroupView> }

// Without a section, it lists the package groups.
data Wanted is http.Query { section: SectionName? = none }

// This has no pages, since a fleet's size is limited.
fn list(caller: SignedIn<Text>, request: Request, wanted: Wanted) -> GroupsView {
  database.read(request, state => {
    viewer = access.viewer_for(caller)
    rules = viewer.peer_rules(state)
    rule: Rule = if wanted.section is some(section) { rules.rule_for(section) } else { none }
    var groups = Map<Text, GroupView>()
    for (_, id) in state.machines.all().under(viewer.owner()).keys() {
      group_id = viewer.profile(state, id).group(rule) else continue
      edit group = groups.get_or_insert(group_id, GroupView { id: group_id, machines: [] })
      group.machines.push(MemberView { id, name: viewer.machine(state, id).name })
    }

    GroupsView { items: groups.values().sorted_by(group => -group.machines.size) }
  })
}

fn show_rules(caller: SignedIn<Text>, request: Request) -> PeerRules {
  database.read(request, state => access.viewer_for(caller).peer_rules(state).into_owned())
}

// `default` has to be sent, even if it's null.
data NewRules is Json { default: Rule?, sections: SectionRules }

fn put_rules(caller: SignedIn<Text>, request: Request, new: NewRules) -> Response {
  default = error.check_field("default", new.default, "is needed")
  rules = Frozen.of(PeerRules(default, new.sections))
  database.write(request, caller, (state, tx) => {
    state.peer_rules.put(tx.user_id, Private(tx.user_id, rules))
    http.empty(204)
  })
}
