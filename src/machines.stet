// The routes by which an owner manages the machines in their fleet.
import codec
import format { Flat }
import json { Json }
import server/auth
import server/http { Created, Reply, Request, Response, SignedIn }
import server/private_rows { Private }
import server/saved_state { Tx }
import server/verbs { Verbs }
import ./access { Viewer }
import ./asking { Inquiry }
import ./decisions
import ./details
import ./fleet { Setting }
import ./labels { Labels }
import ./paging { Page, Wanted }
import ./state { database, Machine, MachineName, State }

pub fn add_routes(edit router: http.Router<Text>) {
  // A clone's copies of 25,000 long decisions need more than a request usually gets.
  router.with(
    http.Options { cpu: 5s, memory: 1 << 30 },
    group => group.write("POST /machines", enroll),
  )

  router.read("GET /machines", list)
  router.read("GET /machines/:id", show)
  router.write("POST /machines/:id/key", replace_key)
  router.write("PUT /machines/:id/labels", put_labels)

  // Removing a machine's 50,000 decisions can take a second, which is all that a change usually
  // gets.
  router.with(http.Options { cpu: 5s }, group => group.write("DELETE /machines/:id", remove))
}

// What every reply about a machine has. `sections` names those that are known.
data BasicView {
  id: Text,
  name: Text,
  labels: Frozen<Labels>,
  reported_at: Moment?,
  sections: List<Text>,
}

BasicView is Json { writes_null = true }

fn basic_view(id: Str, machine: Machine, now: Moment) -> BasicView {
  sections = machine.summary?.known_sections(now) else []
  BasicView {
    id,
    name: machine.name,
    labels: machine.labels,
    reported_at: machine.summary?.at,
    sections,
  }
}

// `like` is the id of the machine that it's a clone of.
data NewMachine { name: MachineName, labels: Labels? = none, like: Text? = none }
NewMachine is Json { null_is_none = false }

fn enroll(caller: SignedIn<Text>, request: Request, new: NewMachine) -> Response {
  claim before add(_, _, asked, _) { identical(asked, new) }

  key = auth.new_token()
  key_hash = codec.hex(key.hash)
  response = database.write(request, caller, (state, tx) => {
    Created(add(edit state, edit tx, new, key_hash)).respond()
  })

  response.with_token("key", key)
}

fn add(edit state: State, edit tx: Tx, new: NewMachine, key_hash: Str) -> BasicView {
  // It has the labels that were sent, or else the original's, and nothing that was reported.
  claim if succeeds {
    every viewer: Viewer {
      if viewer.owner() == tx.user_id {
        viewer.stored_machine(state, result.id) is some(added)
          and added.summary is none
          and match (new.labels, new.like) {
            (some(own), _) => identical(added.labels, Frozen.of(own))
            (none, some(original)) =>
              identical(some(added.labels), viewer.stored_machine(old state, original)?.labels)
            (none, none) => added.labels.is_empty()
          }
      }
    }
  }

  // It gets each of the original's acceptances that hasn't lapsed, and no other decision.
  claim if succeeds and new.like is some(original) {
    every viewer: Viewer, setting: Setting {
      if viewer.owner() == tx.user_id {
        viewer.has_copy(old state, state, original, result.id, setting, tx.now)
      }
    }
  }

  // Without `like`, no decision is saved, for it or for any other machine.
  claim if new.like is none { identical(state.decisions, old state.decisions) }

  // Every other machine stays as it was, and so do its decisions.
  claim if succeeds {
    (old state).machines.row((tx.user_id, result.id)) is none
      and state.machines.differs_only_at(old state.machines, (tx.user_id, result.id))
      and identical(state, State {
        ..old state,
        machines: state.machines,
        decisions: state.decisions,
      })
      and decisions.only_adds_for(old state, state, tx.user_id, result.id)
  }

  var machine = Machine { name: new.name, key_hash }
  if new.like is some(original) {
    machine.labels = access.writer_for(tx).machine(state, original).labels
  }

  if new.labels is some(own) { machine.labels = Frozen.of(own) }

  id = "machine-{tx.new_id()}"
  state.machines.insert((tx.user_id, id), Private(tx.user_id, machine))
  if new.like is some(original) {
    decisions.copy_acceptances(edit state, edit tx, original, id)
  }

  basic_view(id, machine, tx.now)
}

// What an owner sees of a machine. It's `silent` if it has no summary from the last week. `awaited`
// names the sections that its agent is being asked for, and `uncompared` those for which it has too
// few peers.
data MachineView is Json {
  basics: Flat<BasicView>,
  silent: Bool,
  awaited: List<Text>,
  uncompared: List<Text>,
}

fn view(state: State, viewer: Viewer, inquiry: Inquiry, id: Str, now: Moment) -> MachineView {
  machine = viewer.machine(state, id)
  member = viewer.member(state, id, now)
  MachineView {
    basics: Flat(basic_view(id, machine, now)),
    silent: machine.is_silent(now),
    awaited: inquiry.awaited(state, viewer, member),
    uncompared: inquiry.uncompared(viewer.profile(state, id), member),
  }
}

data Cursor is Json { machine: Text }

fn Cursor.new(last: MachineView) -> Cursor { Cursor { machine: last.basics.value.id } }

fn list(caller: SignedIn<Text>, request: Request, wanted: Wanted) -> Page<MachineView> {
  now = Clock.now()
  after = paging.decode_cursor<Cursor>(wanted.from)
  database.read(request, state => {
    viewer = access.viewer_for(caller)
    inquiry = Inquiry(state, viewer, now)
    var rows = state.machines.all().under(viewer.owner())
    if after is some(last) { rows = rows.after((viewer.owner(), last.machine)) }
    page = rows.page("", wanted.limit, ((_, id), _) => view(state, viewer, inquiry, id, now))
    paging.page(take page.items, has_more: page.next is not none, Cursor.new)
  })
}

fn show(caller: SignedIn<Text>, request: Request, id: Str) -> MachineView {
  now = Clock.now()
  database.read(request, state => {
    viewer = access.viewer_for(caller)
    view(state, viewer, Inquiry(state, viewer, now), id, now)
  })
}

fn replace_key(caller: SignedIn<Text>, request: Request, id: Str) -> Response {
  key = auth.new_token()
  key_hash = codec.hex(key.hash)
  response = database.write(request, caller, (state, tx) => {
    machine = Machine { ..access.writer_for(tx).machine(state, id), key_hash }
    tx.allow_when_full()  // A leaked key has to be stopped even then.
    state.machines.put((tx.user_id, id), Private(tx.user_id, machine))
    http.json_of(200, basic_view(id, machine, tx.now))
  })

  response.with_token("key", key)
}

data NewLabels is Json { labels: Labels }

fn put_labels(caller: SignedIn<Text>, request: Request, id: Str, new: NewLabels) -> Response {
  labels = Frozen.of(new.labels)
  database.write(request, caller, (state, tx) => {
    machine = Machine { ..access.writer_for(tx).machine(state, id), labels }
    state.machines.put((tx.user_id, id), Private(tx.user_id, machine))
    http.empty(204)
  })
}

fn remove(caller: SignedIn<Text>, request: Request, id: Str) -> Response {
  database.write(request, caller, (state, tx) => {
    machine = access.writer_for(tx).machine(state, id)
    _ = state.decisions.remove_range(:under((tx.user_id, id)))
    state.placements.remove((tx.user_id, id))
    state.machines.remove((tx.user_id, id))
    details.release(edit state, tx.user_id, machine.summary)
    http.empty(204)
  })
}
