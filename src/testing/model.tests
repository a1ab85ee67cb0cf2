// A slow, plain version of the service, written from SPEC.md, README.md and NOTES.md. It calls none
// of the server's code. A machine has two sections, whose only settings are "a", "b" and "c".

pub type Section = cron | sshd
pub type Key = a | b | c
pub type Level = Int where 0 <= it < 4
pub data Setup { a: Level? = none, b: Level? = none, c: Level? = none }

pub fn Setup.value(self, key: Key) -> Level? {
  match key {
    :a => @a
    :b => @b
    :c => @c
  }
}

pub fn Setup.with_value(self, key: Key, value: Level?) -> Setup {
  match key {
    :a => Setup { ..self, a: value }
    :b => Setup { ..self, b: value }
    :c => Setup { ..self, c: value }
  }
}

pub fn Setup.text(self) -> Text {
  Key.all.filter_map(key => @value(key).map(value => "{key.name}={value}")).join(" ")
}

// A section is none if the agent failed to read it.
pub data Summary { cron: Setup?, sshd: Setup? }

pub fn Summary.setup(self, section: Section) -> Setup? {
  if section is :cron { @cron } else { @sshd }
}

pub fn Summary.with_setup(self, section: Section, setup: Setup?) -> Summary {
  if section is :cron { Summary { ..self, cron: setup } } else { Summary { ..self, sshd: setup } }
}

// The lists of packages that a machine may have, as ranges of numbers. `slim` has exactly 70% in
// common with `web`. `newer` is as like `web` as it is `newest`, but those two only share 67%.
pub table Kit | first: Int | end: Int {
  web         | 0          | 10
  slim        | 0          | 7
  newer       | 1          | 11
  newest      | 2          | 12
  db          | 20         | 30
}

pub fn Kit.packages(self) -> List<Text> { List.filled_by(@end - @first, i => "p{@first + i}") }

// A label is none if the machine lacks it.
pub type Label = role | site
pub data Labels { role: Bool?, site: Bool? }

pub fn Labels.value(self, label: Label) -> Bool? {
  if label is :role { @role } else { @site }
}

pub fn Labels.text(self) -> Text {
  Label.all.filter_map(label => @value(label).map(it => "{label.name}={it}")).join(" ")
}

// A peer rule's list, which is null for `packages`.
pub type Rule = packages | everyone | role | site | role_and_site

pub table listed_in(rule: Rule) -> List<Label>? {
  :packages      => none
  :everyone      => []
  :role          => [:role]
  :site          => [:site]
  :role_and_site => [:role, :site]
}

// A section is none if it has no entry of its own.
pub data Rules { default: Rule, cron: Rule?, sshd: Rule? }

pub fn Rules.entry(self, section: Section) -> Rule? {
  if section is :cron { @cron } else { @sshd }
}

// `group` is its package group. That and `kit` are none until its agent lists its packages.
pub data Machine {
  summary: Summary = Summary { cron: none, sshd: none },
  reported_on: Int? = none,
  kit: Kit? = none,
  group: Int? = none,
  labels: Labels = Labels { role: none, site: none },
}

pub data Place { machine: Int, section: Section, key: Key }
pub data Oddity { place: Place, value: Level?, common: Level? }
pub data Verdict { id: Text, oddity: Oddity, is_adopted: Bool }

// Machines are numbered in the order that they were enrolled.
pub data Model {
  today: Int = 0,
  groups_begun: Int = 0,
  machines: Map<Int, Machine> = Map(),
  uploaded: List<Setup> = [],
  verdicts: List<Verdict> = [],
  rules: Rules = Rules { default: :packages, cron: none, sshd: none },
}

// ## Machines and their reports

pub fn Model.report(edit self, machine: Int, summary: Summary, kit: Kit?) {
  @machines[machine].summary = summary
  @machines[machine].reported_on = @today
  @forget_unused_details()
  if kit is some(listed) and @machines[machine].kit != listed { @regroup(machine, listed) }
}

// `id_for` gives the id of the new machine's decision at a place.
pub fn Model.enroll_like(
  edit self,
  machine: Int,
  original: Int,
  labels: Labels?,
  id_for: fn(Place) -> Text,
) {
  @machines[machine] = Machine { labels: labels else @machines[original].labels }
  for it in @verdicts.filter(it => it.oddity.place.machine == original and not it.is_adopted) {
    if @status(it) == "lapsed" { continue }
    place = Place { ..it.oddity.place, machine }
    @verdicts.push(Verdict { ..it, id: id_for(place), oddity: Oddity { ..it.oddity, place } })
  }
}

pub fn Model.remove(edit self, machine: Int) {
  @machines.retain((other, _) => other != machine)
  @verdicts.retain(it => it.oddity.place.machine != machine)
  @forget_unused_details()
}

fn Model.forget_unused_details(edit self) {
  @uploaded = @uploaded.filter(setup => {
    @machines.any((_, it) => it.summary.cron == setup or it.summary.sshd == setup)
  })
}

pub fn Model.is_silent(self, machine: Int) -> Bool {
  latest = @machines[machine].reported_on else return true
  @today - latest >= 7
}

pub fn Model.reported(self, machine: Int, section: Section) -> Setup? {
  if @is_silent(machine) { none } else { @machines[machine].summary.setup(section) }
}

fn Model.known(self, machine: Int, section: Section) -> Setup? {
  setup = try @reported(machine, section)
  if @uploaded.has(setup) { setup } else { none }
}

pub fn Model.asked_for(self, machine: Int) -> List<Section> {
  Section.all.filter(section => @is_asked(machine, section))
}

fn Model.is_asked(self, machine: Int, section: Section) -> Bool {
  own = @reported(machine, section) else return false
  is_compared = @peer_reports(machine, section).size >= 2
    and @machines.keys().any(other => @disputes(other, section))
  is_decided =
    @verdicts.any(it => it.oddity.place.machine == machine and it.oddity.place.section == section)
  not @uploaded.has(own) and (is_compared or is_decided)
}

fn Model.peer_reports(self, machine: Int, section: Section) -> List<Setup> {
  @peers_of(machine, section).filter_map(peer => @reported(peer, section))
}

fn Model.disputes(self, machine: Int, section: Section) -> Bool {
  own = @reported(machine, section) else return false
  others = @peer_reports(machine, section)
  others.size >= 2 and others.any(other => other != own)
}

pub fn Model.uncompared(self, machine: Int) -> List<Section> {
  Section.all.filter(section => {
    @reported(machine, section) is not none and @peer_reports(machine, section).size < 2
  })
}

// ## Groups

fn percent_in_common(a: Kit, b: Kit) -> Int {
  shared = a.packages().count(name => b.packages().has(name))
  100 * shared / (a.packages().size + b.packages().size - shared)
}

fn Model.regroup(edit self, machine: Int, kit: Kit) {
  likeness = @machines.filter_map((other, it) => {
    percent = percent_in_common(kit, try it.kit)
    if other != machine and percent >= 70 { (other, percent) } else { none }
  })

  in_large_groups = likeness.filter(((other, _)) => @package_peers(other).size >= 2)
  strays = likeness.filter(it => not in_large_groups.has(it))
  choices = if in_large_groups.is_empty() { copy strays } else { in_large_groups }
  nearest = choices.filter(it => choices.all(rival => rival.1 <= it.1)).map(it => it.0)

  @machines[machine].kit = kit
  if nearest.is_empty() {
    @groups_begun += 1
    @machines[machine].group = @groups_begun
  } else if not nearest.any(other => @package_peers(machine).has(other)) {
    @machines[machine].group = @machines[nearest[0]].group
  }

  for (stray, _) in strays { @machines[stray].group = @machines[machine].group }
}

pub fn Model.package_peers(self, machine: Int) -> List<Int> {
  group = @machines[machine].group else return []
  @machines.keys().filter(other => other != machine and @machines[other].group == group)
}

// The values of the labels that the section goes by, if it has a list and the machine has them all.
fn Model.listed_values(self, machine: Int, section: Section) -> List<Bool>? {
  listed = try listed_in(@rules.entry(section) else @rules.default)
  values = listed.filter_map(label => @machines[machine].labels.value(label))
  if values.size == listed.size { values } else { none }
}

pub fn Model.has_group(self, machine: Int, section: Section) -> Bool {
  @listed_values(machine, section) is not none or @machines[machine].kit is not none
}

pub fn Model.peers_of(self, machine: Int, section: Section) -> List<Int> {
  own = @listed_values(machine, section)
    else return @package_peers(machine).filter(other => @listed_values(other, section) is none)

  @machines.keys().filter(other => other != machine and @listed_values(other, section) == own)
}

// ## Findings

fn Model.peer_values(self, place: Place) -> List<Level?> {
  known = @peers_of(place.machine, place.section).filter_map(peer => @known(peer, place.section))
  known.map(setup => setup.value(place.key))
}

// If the setting is naturally unique, returns how many machines were compared, and how many of
// those share their value with no peer.
pub fn Model.uniqueness(self, section: Section, key: Key) -> (Int, Int)? {
  var lone = 0, others = 0
  for machine, _ in @machines {
    own = (@known(machine, section) else continue).value(key)
    theirs = @peer_values(Place { machine, section, key })
    if theirs.size < 2 or (own is none and theirs.all(it => it is none)) { continue }
    if own is not none and not theirs.has(own) { lone += 1 } else { others += 1 }
  }

  if lone > others { (lone + others, lone) } else { none }
}

// Returns none unless the machine has this key, and none of its peers is known to.
fn Model.own_key_value(self, place: Place) -> Level? {
  value = (try @known(place.machine, place.section)).value(place.key)
  if @peer_values(place).all(it => it is none) { value } else { none }
}

fn Model.is_usual_own_key(self, place: Place) -> Bool {
  value = @own_key_value(place) else return false
  group = [place.machine] + @peers_of(place.machine, place.section)
  counted = group.filter(machine => @known(machine, place.section) is not none)
  alike = counted.count(machine => {
    Key.all.any(key => @own_key_value(Place { ..place, machine, key }) == value)
  })

  alike >= 3 and alike > counted.size - alike
}

// How many peers agree, disagree, are awaited and are unknown.
pub type Counts = (Int, Int, Int, Int)

fn Model.finding(self, place: Place) -> (Oddity, Counts)? {
  value = (try @known(place.machine, place.section)).value(place.key)
  peers = @peers_of(place.machine, place.section)
  reporting = peers.count(peer => @reported(peer, place.section) is not none)
  theirs = @peer_values(place)
  common = try theirs.first_where(it => 2 * theirs.count(other => other == it) > reporting + 1)
  oddity = Oddity { place, value, common }
  if value == common or @uniqueness(place.section, place.key) is not none or @is_settled(oddity) {
    return none
  }

  if @is_usual_own_key(place) { return none }
  agree = theirs.count(it => it == common)
  (oddity, (agree, theirs.size - agree, reporting - theirs.size, peers.size - reporting))
}

// The open findings, in no particular order.
pub fn Model.findings(self) -> List<(Oddity, Counts)> {
  @machines.keys().flat_map(machine => Section.all.flat_map(section => {
    Key.all.filter_map(key => @finding(Place { machine, section, key }))
  }))
}

// ## Decisions

fn Model.is_settled(self, oddity: Oddity) -> Bool {
  @verdicts.any(it => {
    it.oddity == oddity
      or (not it.is_adopted and it.oddity == Oddity { ..oddity, common: it.oddity.common })
  })
}

pub fn Model.decide(edit self, take verdict: Verdict) {
  @verdicts.retain(it => it.oddity.place != verdict.oddity.place)
  @verdicts.push(verdict)
}

pub fn Model.status(self, verdict: Verdict) -> Text {
  Oddity { place, value, common } = verdict.oddity
  current = (@known(place.machine, place.section) else return "unknown").value(place.key)
  if current == value {
    if verdict.is_adopted { "pending" } else { "accepted" }
  } else {
    if verdict.is_adopted and current == common { "applied" } else { "lapsed" }
  }
}

pub fn Model.corrections(self, machine: Int) -> List<Oddity> {
  @verdicts
    .filter(it => it.oddity.place.machine == machine and @status(it) == "pending")
    .map(it => it.oddity)
}
