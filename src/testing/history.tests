// Plays a generated history on the server and on the model, and compares them after each step.
import json
import server/scenarios { TestClient, day, kill, start, wait }
import ./as_agent { Agent }
import ./as_owner { decide, enroll, enroll_like, enrolled, log_in, put_labels, sign_up }
import ./model {
  Key, Kit, Labels, Level, Model, Oddity, Place, Rule, Rules, Section, Setup, Summary, Verdict,
}
import ./replies { rows }

// Picks one of the machines, findings or decisions that there are at that point.
pub type Pick = Int where 0 <= it < 12
pub type Days = Int where 1 <= it <= 7

pub type Action =
  | report(Pick, Summary)
  | imitate(Pick, Pick)
  | change(Pick, Section, Key, Level?)  // This sends the details too.
  | send(Pick, Section, Setup?)         // With none, it sends those that it last reported.
  | install(Pick, Kit)
  | enroll(Kit?)                      // It copies the first machine's sections.
  | enroll_like(Pick, Labels?, Bool)  // If true, it then reports what the original did.
  | remove(Pick)
  | label(Pick, Labels)
  | put_rules(Rules)
  | apply_corrections
  | decide(Pick, Bool)
  | decide_blindly(Pick, Section, Key, Level?, Level?)
  | withdraw(Pick)
  | pass(Days)
  | pass_without(Days, Pick)  // The other agents then repeat their summaries.
  | crash

pub type Actions = List<Action> where it.size <= 24

// `agents` is by the model's number for a machine.
type World { owner: TestClient, agents: List<Agent> = [], expected: Model = Model {} }

// With no `rules`, the history starts with the package groups. `first_sshd` gives each of the eight
// machines that section.
pub fn play(rules: Rules?, actions: Actions, first_sshd: fn(Int) -> Setup) {
  var world = World { owner: sign_up("ann") }

  // Each group starts with odd machines, so that there's something to decide, and cron's "a" starts
  // out only just unique. The labels cut across the package groups.
  for i, own in [0, 0, 0, 1, 2, 0, 1, 2] {
    cron = Setup { a: own, b: if i == 1 { none } else { 3 } }
    world.enroll(Summary { cron, sshd: first_sshd(i) }, if i < 5 { :web } else { :db })
    for section in Section.all { world.send(i, section) }
    world.label(i, Labels { role: if i < 5 { true } else { none }, site: i % 2 == 0 })
  }

  if rules is some(first) { world.put_rules(first) }

  for action in actions {
    world.act(action)
    world.compare()
  }
}

pub fn with_odd_values(machine: Int) -> Setup {
  Setup { a: if machine % 5 == 0 { 1 } else { 0 } }
}

// Only just enough of the first group have an own key with one value, and too few of the second.
pub table with_own_keys(machine: Int) -> Setup {
  0 or 5 => Setup { a: 0 }
  2 or 6 => Setup { b: 0 }
  4      => Setup { c: 0 }
  7      => Setup { c: 1 }
  else   => Setup {}
}

fn World.act(edit self, action: Action) {
  match action {
    :report(pick, summary) => @report(@machine(pick), summary)
    :imitate(pick, other) => @report(@machine(pick), @summary_of(@machine(other)))
    :change(pick, section, key, value) =>
      @change(Place { machine: @machine(pick), section, key }, value)
    :send(pick, section, setup) => @send(@machine(pick), section, setup)
    :install(pick, kit) => @report(@machine(pick), @summary_of(@machine(pick)), kit)
    :enroll(kit) => @enroll(@summary_of(@machine(0)), kit)
    :enroll_like(pick, labels, reports) => {
      // Those with decisions are the likeliest.
      choices = @expected.verdicts.map(it => it.oddity.place.machine) + @expected.machines.keys()
      original = choices[pick % choices.size]
      clone = @enroll_like(original, labels)
      if reports {
        @report(clone, @summary_of(original), @expected.machines[original].kit)
      }
    }
    :remove(pick) => if @expected.machines.size > 1 {
      machine = @machine(pick)
      expect @owner.delete("/machines/{@agents[machine].id}").status() == 204
      expect @agents[machine].client.get("/agent/work").status() == 401
      @expected.remove(machine)
    }
    :label(pick, labels) => @label(@machine(pick), labels)
    :put_rules(rules) => @put_rules(rules)
    :apply_corrections => for machine in @expected.machines.keys() {
      for due in @expected.corrections(machine) { @change(due.place, due.common) }
    }
    :decide(pick, is_adopted) => {
      open = @expected.findings()
      if not open.is_empty() { @decide(open[pick % open.size].0, is_adopted) }
    }
    :decide_blindly(pick, section, key, value, common) => {
      @decide(
        Oddity { place: Place { machine: @machine(pick), section, key }, value, common },
        true,
      )
    }
    :withdraw(pick) => if not @expected.verdicts.is_empty() {
      verdict = @expected.verdicts.remove(pick % @expected.verdicts.size)
      expect @owner.delete("/decisions/{verdict.id}").status() == 204
    }
    :pass(days) => @pass(days)
    :pass_without(days, pick) => {
      @pass(days)
      for machine in @expected.machines.keys() {
        if machine != @machine(pick) {
          @report(machine, @summary_of(machine), @expected.machines[machine].kit)
        }
      }
    }
    :crash => {
      kill()
      start([])
    }
  }
}

fn World.machine(self, pick: Pick) -> Int {
  @expected.machines.keys()[pick % @expected.machines.size]
}

fn World.summary_of(self, machine: Int) -> Summary { @expected.machines[machine].summary }

fn World.enroll(edit self, summary: Summary, kit: Kit?) {
  machine = @agents.size
  @expected.machines[machine] = model.Machine {}
  @agents.push(enroll(@owner, "m{machine}"))
  @report(machine, summary, kit)
}

fn World.enroll_like(edit self, original: Int, labels: Labels?) -> Int {
  machine = @agents.size
  agent = enrolled(enroll_like(@owner, "m{machine}", @agents[original].id, labels?.text()))
  copies = @owner.get("/decisions?machine={agent.id}")
  ids = rows(copies, `{id}`)
  settings = rows(copies, `{section} {key}`)
  @agents.push(agent)
  @expected.enroll_like(machine, original, labels, place => {
    ids[settings.find("{place.section.name} {place.key.name}") else panic("a copy is missing")]
  })

  machine
}

fn World.label(edit self, machine: Int, labels: Labels) {
  expect put_labels(@owner, @agents[machine], labels.text()).status() == 204
  @expected.machines[machine].labels = labels
}

fn names_in(rule: Rule) -> List<Text>? { model.listed_in(rule)?.map(label => copy label.name) }

fn World.put_rules(edit self, rules: Rules) {
  var sections = json.object()
  for section in Section.all {
    if rules.entry(section) is some(rule) { sections = sections.put(section.name, names_in(rule)) }
  }

  body = json.object().put("default", names_in(rules.default)).object("sections", sections)
  expect @owner.put("/peer-rules", body.finish()).status() == 204
  @expected.rules = rules
}

// Without a kit, the agent failed to list the packages.
fn World.report(edit self, machine: Int, summary: Summary, kit: Kit? = none) {
  sections: as_agent.Setup = Section.all.filter_map(
    section => summary.setup(section).map(it => (copy section.name, it.text()))
  )
  expect @agents[machine].summarize_with(kit?.packages(), sections).status() == 204
  @expected.report(machine, summary, kit)
}

fn World.send(edit self, machine: Int, section: Section, instead: Setup? = none) {
  setup = instead else @summary_of(machine).setup(section) else return
  is_reported = @expected.reported(machine, section) == setup
  expect @agents[machine].send(section.name, setup.text()).status()
    == if is_reported { 204 } else { 409 }
  if is_reported { @expected.uploaded.push(setup) }
}

fn World.change(edit self, place: Place, value: Level?) {
  summary = @summary_of(place.machine)
  setup = summary.setup(place.section) else Setup {}
  @report(place.machine, summary.with_setup(place.section, setup.with_value(place.key, value)))
  @send(place.machine, place.section)
}

fn World.decide(edit self, oddity: Oddity, is_adopted: Bool) {
  Place { machine, section, key } = oddity.place
  (value, common) = (oddity.value.map(it => "{it}"), oddity.common.map(it => "{it}"))
  choice = if is_adopted { "adopt" } else { "accept" }
  reply = decide(@owner, choice, @agents[machine], value, common, key.name, section.name)
  is_open = @expected.findings().any(it => it.0 == oddity)
  expect reply.status() == if is_open { 201 } else { 409 }
  if is_open {
    @expected.decide(Verdict { id: reply.text_at("id"), oddity, is_adopted })
  }
}

fn World.pass(edit self, days: Days) {
  wait(days * day)
  @expected.today += days
  @owner = log_in("ann")
}

// ## Comparing

fn change_text(oddity: Oddity) -> Text {
  values = [oddity.value, oddity.common].map(value => value.map(it => "{it}") else "null")
  "{oddity.place.section.name} {oddity.place.key.name} {values.join(" ")}"
}

fn World.oddity_text(self, oddity: Oddity) -> Text {
  "{@agents[oddity.place.machine].id} {change_text(oddity)}"
}

fn World.compare(self) {
  @compare_groups()
  @compare_findings()
  @compare_unique_settings()
  @compare_decisions()
  @compare_machines()
  @compare_silence()
  for machine, _ in @expected.machines { @compare_work(machine) }
}

fn World.compare_groups(self) {
  machines = @expected.machines.keys()
  placed = machines.filter(machine => @expected.machines[machine].kit is not none)
  @compare_listed("/groups", placed, machine => @expected.package_peers(machine))
  for section in Section.all {
    grouped = machines.filter(machine => @expected.has_group(machine, section))
    path = "/groups?section={section.name}"
    @compare_listed(path, grouped, machine => @expected.peers_of(machine, section))
  }
}

fn World.compare_listed(self, path: Str, grouped: [Int], peers_of: fn(Int) -> List<Int>) {
  reply = @owner.get(path)
  groups =
    List.filled_by(reply.int_at("items.size"), i => rows(reply, `{id}`, "items.{i}.machines"))
  expect groups.map(ids => -ids.size).is_sorted()

  firsts = grouped.filter(machine => peers_of(machine).all(peer => peer > machine))
  expect groups.sorted()
    == firsts.map(first => ([first] + peers_of(first)).map(machine => copy @agents[machine].id))
}

fn World.compare_findings(self) {
  page = @owner.get("/findings?limit=200")
  counted = `{peers.agree} {peers.disagree} {peers.awaited} {peers.unknown}`
  expect rows(page, `{machine} {section} {key} {value} {common} ` + counted).sorted()
    == @expected.findings().map(((it, n)) => "{@oddity_text(it)} {n.0} {n.1} {n.2} {n.3}").sorted()

  ranks = List.filled_by(page.int_at("items.size"), i => {
    counts = ["agree", "disagree", "awaited"].map(name => page.int_at("items.{i}.peers.{name}"))
    (-1_000 * counts[0] / (counts.sum() + 1), -counts[0])
  })

  expect ranks.is_sorted()
}

fn World.compare_unique_settings(self) {
  unique = Section.all.flat_map(section => Key.all.filter_map(key => {
    (machines, unshared) = try @expected.uniqueness(section, key)
    "{section.name} {key.name} {machines} {unshared}"
  }))

  expect rows(@owner.get("/unique-settings"), `{section} {key} {machines} {unshared}`) == unique
}

fn World.compare_decisions(self) {
  decisions = @expected.verdicts.map(it => {
    choice = if it.is_adopted { "adopt" } else { "accept" }
    "{it.id} {@oddity_text(it.oddity)} {choice} {@expected.status(it)}"
  })

  fields = `{id} {machine} {section} {key} {value} {common} {choice} {status}`
  expect rows(@owner.get("/decisions?limit=200"), fields).sorted() == decisions.sorted()
}

fn as_json(sections: [Section]) -> Text { json.encode(sections.map(it => copy it.name)) }
fn World.asked_as_json(self, machine: Int) -> Text { as_json(@expected.asked_for(machine)) }

// Whatever the reason that an agent is asked for a section, its owner is told.
fn World.compare_machines(self) {
  machines = @expected.machines.keys()
  listed = @owner.get("/machines")
  for i, machine in machines {
    expect listed.json_at("items.{i}.awaited") == @asked_as_json(machine)
    expect listed.json_at("items.{i}.uncompared") == as_json(@expected.uncompared(machine))
  }

  last = machines[machines.size - 1]
  expect @owner.get("/machines/{@agents[last].id}").json_at("awaited") == @asked_as_json(last)
  for query in ["", "?limit=1&machine={@agents[last].id}"] {
    expect @owner.get("/findings{query}").int_at("awaited")
      == machines.sum(machine => @expected.asked_for(machine).size)
  }
}

// However a machine came to be silent, it says so, and so does every page of findings.
fn World.compare_silence(self) {
  machines = @expected.machines.keys()
  flags = machines.map(machine => "{@expected.is_silent(machine)}")
  expect rows(@owner.get("/machines"), `{silent}`) == flags
  last = @agents[machines[machines.size - 1]].id
  expect @owner.get("/machines/{last}").json_at("silent") == flags.last()

  first = @owner.get("/findings?limit=1")
  from = if first.json_at("next") == "null" { "" } else { first.text_at("next") }
  for page in [first, @owner.get("/findings?machine={last}&from={from}")] {
    expect page.int_at("silent") == flags.count(it => it == "true")
  }
}

fn World.compare_work(self, machine: Int) {
  work = @agents[machine].client.get("/agent/work")
  expect rows(work, `{section} {key} {current} {desired}`, "corrections")
    == @expected.corrections(machine).map(it => change_text(it)).sorted()
  expect work.json_at("send_details") == @asked_as_json(machine)
}
