// The routes by which an owner sets the peer rules and sees the groups.
import error
import json { Json }
import server/http { Request, Response, SignedIn }
import server/private_rows { Private }
import server/verbs { Verbs }
import ./access { Viewer }
import ./peer_rules { PeerRules, Rule, SectionRules }
import ./sections { SectionName }
import ./state { database }

pub fn add_routes(edit router: http.Router<Text>) {
  router.read("GET /groups", list)
  router.read("GET /peer-rules", show_rules)
  router.write("PUT /peer-rules", put_rules)
}

data MemberView { id: Text, name: Text }
data GroupView { id: Text, machines: List<MemberView> }
data GroupsView is Json { items: List<GroupView> }

// Without a section, it lists the package groups.
data Wanted is http.Query { section: SectionName? = none }

// This has no pages, since a fleet's size is limited.
fn list(caller: SignedIn<Text>, request: Request, wanted: Wanted) -> GroupsView {
  database.read(request, state => {
    viewer = access.viewer_for(caller)
    rules = viewer.peer_rules(state)
    rule: Rule = if wanted.section is some(section) { rules.rule_for(section) } else { none }
    var groups = Map<Text, GroupView>()
    for (_, id) in state.machines.all().under(viewer.owner()).keys() {
      group_id = viewer.profile(state, id).group(rule) else continue
      edit group = groups.get_or_insert(group_id, GroupView { id: group_id, machines: [] })
      group.machines.push(MemberView { id, name: viewer.machine(state, id).name })
    }

    GroupsView { items: groups.values().sorted_by(group => -group.machines.size) }
  })
}

fn show_rules(caller: SignedIn<Text>, request: Request) -> PeerRules {
  database.read(request, state => access.viewer_for(caller).peer_rules(state).into_owned())
}

// `default` has to be sent, even if it's null.
data NewRules is Json { default: Rule?, sections: SectionRules }

fn put_rules(caller: SignedIn<Text>, request: Request, new: NewRules) -> Response {
  default = error.check_field("default", new.default, "is needed")
  rules = Frozen.of(PeerRules(default, new.sections))
  database.write(request, caller, (state, tx) => {
    state.peer_rules.put(tx.user_id, Private(tx.user_id, rules))
    http.empty(204)
  })
}
