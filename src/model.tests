// A slow, plain version of the service, written from SPEC.md and README.md. It calls none of the
// server's code. Each machine has one section, whose only settings are "a" and "b".

pub type Number = Int where 0 <= it < 8  // Machines 0 to 4 are "web", and the rest are "db".
pub type Level = Int where 0 <= it < 4
pub data Setup { a: Level?, b: Level? }

pub fn role(machine: Int) -> Text {
  if machine < 5 { "web" } else { "db" }
}

fn Setup.value(self, key: Str) -> Text? {
  (if key == "a" { @a } else { @b }).map(it => "{it}")
}

pub fn Setup.text(self) -> Text {
  ["a", "b"].filter_map(key => @value(key).map(value => "{key}={value}")).join(" ")
}

pub data Oddity { machine: Int, key: Text, value: Text?, common: Text? }
pub data Verdict { id: Text, oddity: Oddity, is_adopted: Bool }

pub data Model {
  reported: Map<Int, Setup> = Map(),
  uploaded: List<Setup> = [],
  verdicts: List<Verdict> = [],
}

pub fn Model.report(edit self, machine: Int, setup: Setup?) {
  if setup is some(it) { @reported[machine] = it } else { _ = @reported.swap_remove(machine) }
  @uploaded = @uploaded.filter(it => @reported.values().has(it))
}

fn peers_of(machine: Int) -> List<Int> {
  List.filled_by(8, i => i).filter(other => other != machine and role(other) == role(machine))
}

fn Model.known(self, machine: Int) -> Setup? {
  setup = try @reported.get(machine)
  if @uploaded.has(setup) { setup } else { none }
}

pub fn Model.is_asked(self, machine: Int) -> Bool {
  own = @reported.get(machine) else return false
  others = peers_of(machine).filter_map(peer => @reported.get(peer))
  is_disputed = others.size >= 2 and others.any(other => other != own)
  not @uploaded.has(own) and (is_disputed or @verdicts.any(it => it.oddity.machine == machine))
}

fn Model.peer_values(self, machine: Int, key: Str) -> List<Text?> {
  peers_of(machine).filter_map(peer => @known(peer)).map(setup => setup.value(key))
}

fn Model.is_unique(self, key: Str) -> Bool {
  var lone = 0, others = 0
  for machine in 0..8 {
    own = (@known(machine) else continue).value(key)
    theirs = @peer_values(machine, key)
    if theirs.size < 2 or (own is none and theirs.all(it => it is none)) { continue }
    if own is not none and not theirs.has(own) { lone += 1 } else { others += 1 }
  }

  lone > others
}

// Each open finding, and how `clients.findings` would show it.
pub fn Model.findings(self) -> List<(Oddity, Text)> {
  var found = List<(Oddity, Text)>()
  for machine in 0..8 {
    own = @known(machine) else continue
    reporting = peers_of(machine).count(peer => @reported.has(peer))
    unknown = peers_of(machine).size - reporting
    for key in ["a", "b"] {
      (value, theirs) = (own.value(key), @peer_values(machine, key))
      common = theirs.first_where(it => 2 * theirs.count(other => other == it) > reporting + 1)
        else continue
      oddity = Oddity { machine, key, value, common }
      if value == common or @is_unique(key) or @is_settled(oddity) { continue }
      agree = theirs.count(it => it == common)
      counts = "{agree}/{theirs.size - agree}/{reporting - theirs.size}/{unknown}"
      found.push(
        (oddity, "m{machine} {key}={value else "null"}, not {common else "null"}: {counts}")
      )
    }
  }

  found
}

fn Model.is_settled(self, oddity: Oddity) -> Bool {
  @verdicts.any(it => {
    it.oddity == oddity
      or (not it.is_adopted and it.oddity == Oddity { ..oddity, common: it.oddity.common })
  })
}

pub fn Model.decide(edit self, take verdict: Verdict) {
  @verdicts.retain(
    it => it.oddity.machine != verdict.oddity.machine or it.oddity.key != verdict.oddity.key
  )
  @verdicts.push(verdict)
}

pub fn Model.corrections(self, machine: Int) -> List<Text> {
  own = @known(machine) else return []
  adopted =
    @verdicts.filter(it => it.is_adopted and it.oddity.machine == machine).map(it => copy it.oddity)
  due = adopted.filter(it => own.value(it.key) == it.value)
  due.map(it => "{it.key}: {it.value else "null"} to {it.common else "null"}").sorted()
}
