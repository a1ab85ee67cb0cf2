// The routes by which an owner accepts an oddity or adopts the common value.
import error
import json { Json }
import server/http { Created, Reply, Request, Response, SignedIn }
import server/private_rows { Private }
import server/saved_state { Tx }
import server/verbs { Verbs }
import ./access { Viewer }
import ./decision { Choice, Decision, Status }
import ./findings
import ./fleet { Setting }
import ./paging { Page, Wanted, WantedForMachine }
import ./quotas { Quota }
import ./sections { Key, SectionName }
import ./state { database, DecisionKey, State }

pub fn add_routes(edit router: http.Router<Text>) {
  // Telling whether an own key is usual can take a pass over a whole quota of details, and nearly
  // the second that a change usually gets.
  router.with(http.Options { cpu: 5s }, group => group.write("POST /decisions", decide))

  router.read("GET /decisions", list)
  router.write("DELETE /decisions/:id", withdraw)
}

data DecisionView {
  id: Text,
  machine: Text,
  section: Text,
  key: Text,
  choice: Choice,
  value: Text?,
  common: Text?,
  decided_at: Moment,
  status: Status,
}

DecisionView is Json { writes_null = true }

fn view(
  state: State,
  viewer: Viewer,
  row_key: DecisionKey,
  decision: Decision,
  now: Moment,
) -> DecisionView {
  (_, machine, section, key) = row_key
  reading = viewer.member(state, machine, now, section).reading(Setting { section, key })
  Decision { id, choice, value, common, at } = decision
  DecisionView {
    id,
    machine,
    section,
    key,
    choice,
    value,
    common,
    decided_at: at,
    status: decision.status(reading),
  }
}

// The owner repeats the finding's two values, so that they never approve one that they haven't
// seen. Both have to be sent, since a null means that the setting is absent.
data NewDecision is Json {
  machine: Text,
  section: SectionName,
  key: Key,
  value: Text??,
  common: Text??,
  choice: Choice,
}

fn NewDecision.setting(self) -> Setting { Setting { section: @section, key: @key } }

fn decide(caller: SignedIn<Text>, request: Request, new: NewDecision) -> Response {
  claim before save(_, _, asked) { asked == new }

  database.write(request, caller, (state, tx) => Created(save(edit state, edit tx, new)).respond())
}

fn save(edit state: State, edit tx: Tx, new: NewDecision) -> DecisionView {
  // It saves just what the owner sent, and leaves their other decisions alone.
  claim if succeeds {
    every viewer: Viewer {
      if viewer.owner() == tx.user_id {
        viewer.stored_decision(state, new.machine, new.setting()) is some(saved)
          and saved.choice == new.choice
          and some(saved.value) == new.value
          and some(saved.common) == new.common
      }
    }
  }

  claim if succeeds {
    state.decisions.differs_only_at(
      old state.decisions,
      (tx.user_id, new.machine, new.section, new.key),
    )
  }

  value = error.check_field("value", new.value, "is needed")
  common = error.check_field("common", new.common, "is needed")
  setting = new.setting()
  viewer = access.writer_for(tx)
  viewer.check_has_machine(state, new.machine)
  if viewer.decision(state, new.machine, setting)?.settles(value, common) == true {
    fail error.conflict("Withdraw the earlier decision first.", code: "already_decided")
  }

  current = findings.find(viewer.fleet(state, tx.now, setting.section), new.machine, setting)
  if not (current is some(finding) and finding.value == value and finding.common == common) {
    fail error.conflict("There's no such finding now.", code: "stale_finding")
  }

  key: DecisionKey = (tx.user_id, new.machine, new.section, new.key)
  decision = Decision { id: tx.new_id(), choice: new.choice, value, common, at: tx.now }
  state.decisions.put(key, Private(tx.user_id, decision))
  view(state, viewer, key, decision, tx.now)
}

// Adoptions are left out, since the owner approved those corrections for the original alone. So are
// lapsed acceptances, which would hide a value that the original no longer has.
pub fn copy_acceptances(edit state: State, edit tx: Tx, original: Str, clone: Str) {
  proved require original != clone
  claim only_adds_for(old state, state, tx.user_id, clone)
  claim if succeeds {
    every viewer: Viewer, setting: Setting {
      if viewer.owner() == tx.user_id {
        viewer.has_copy(old state, state, original, clone, setting, tx.now)
      }
    }
  }

  viewer = access.writer_for(tx)
  accepted = live_acceptances(state, viewer, original, tx.now)

  // `State.rules` would refuse these too, but only after they'd taken up to 430 MB.
  if state.decisions.count_under(tx.user_id) + accepted.size > Quota.decisions.most {
    fail error.conflict("{Quota.decisions.refusal}")
  }

  for done, setting in accepted {
    invariant only_adds_for(old state, state, tx.user_id, clone)
    invariant every it: Setting {
      if accepted[..done].has(it) {
        viewer.has_copy(old state, state, original, clone, it, tx.now)
      } else {
        viewer.stored_decision(state, clone, it) == viewer.stored_decision(old state, clone, it)
      }
    }

    decision = viewer.decision(state, original, setting) else panic("it was just listed")
    copied = Decision { ..decision, id: tx.new_id(), at: tx.now }
    key: DecisionKey = (tx.user_id, clone, setting.section, setting.key)
    state.decisions.insert(key, Private(tx.user_id, copied))
  }
}

fn live_acceptances(state: State, viewer: Viewer, id: Str, now: Moment) -> List<Setting> {
  claim if succeeds {
    every it: Setting {
      result.has(it) == viewer.has_live_acceptance(state, id, it, now)
    }
  }

  machine = viewer.member(state, id, now)
  var accepted = List<Setting>()
  for row in state.decisions.all().under((viewer.owner(), id)) {
    invariant every it: Setting {
      accepted.has(it)
        == (viewer.has_live_acceptance(state, id, it, now)
          and not _rest.rows_left().has((viewer.owner(), id, it.section, it.key)))
    }

    (_, _, section, key) = row.key()
    setting = Setting { section, key }
    decision = viewer.open(row.value())
    if decision.choice is :accept and decision.status(machine.reading(setting)) is not :lapsed {
      accepted.push(setting)
    }
  }

  accepted
}

// No decision is changed or removed, and the only new ones are this owner's, about this machine.
pub spec fn only_adds_for(before: State, after: State, owner: Str, id: Str) -> Bool {
  every key: DecisionKey {
    identical(after.decisions.row(key), before.decisions.row(key))
      or (key.0 == owner
        and key.1 == id
        and before.decisions.row(key) is none
        and after.decisions.row(key)?.owner == owner)
  }
}

data Cursor is Json { machine: Text, section: Text, key: Text }

fn Cursor.new(last: DecisionView) -> Cursor {
  Cursor { machine: last.machine, section: last.section, key: last.key }
}

fn list(caller: SignedIn<Text>, request: Request, wanted: WantedForMachine) -> Page<DecisionView> {
  now = Clock.now()
  Wanted { from, limit } = wanted.page.value
  after = paging.decode_cursor<Cursor>(from)

  // One machine's decisions are a list of their own, which no other's place is in.
  if wanted.machine is some(id) and after is some(last) and last.machine != id {
    fail paging.bad_cursor()
  }

  database.read(request, state => {
    viewer = access.viewer_for(caller)
    var rows = state.decisions.all().under(viewer.owner())
    if wanted.machine is some(id) {
      viewer.check_has_machine(state, id)
      rows = rows.under((viewer.owner(), id))
    }

    if after is some(last) {
      rows = rows.after((viewer.owner(), last.machine, last.section, last.key))
    }

    page = rows.page("", limit, (key, stored) => view(state, viewer, key, viewer.open(stored), now))
    paging.page(take page.items, has_more: page.next is not none, Cursor.new)
  })
}

fn withdraw(caller: SignedIn<Text>, request: Request, id: Str) -> Response {
  database.write(request, caller, (state, tx) => {
    ((_, machine, section, key), _) =
      error.found(state.decisions.find(it => it.id, (tx.user_id, id)))
    state.decisions.remove((tx.user_id, machine, section, key))
    http.empty(204)
  })
}
