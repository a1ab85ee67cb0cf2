// Which sections the service asks an agent to send in full, and how long it keeps them. Details
// are stored by their digest, so one upload serves every machine in the fleet that has the same.
import error
import server/private_rows { Private }
import ./access { Cohort, Viewer }
import ./agents
import ./fleet { Member }
import ./grouping { quorum }
import ./peer_rules { PeerRules, Profile, Rule }
import ./sections { Digested, Summary }
import ./state { State }

// What a fleet's machines are compared on. Finding that takes a pass over all their summaries, so a
// request does it once.
pub type Inquiry {
  rules: Frozen<PeerRules>,
  disputed: Set<Text> = Set(),               // the sections that any group disputes
  comparable: Map<Text, Set<Text>> = Map(),  // by group id, the sections that a quorum reports
}

pub fn Inquiry.new(state: State, viewer: Viewer, now: Moment) -> Inquiry {
  rules = viewer.peer_rules(state)
  cohorts = viewer.cohorts(state, now)
  var inquiry = Inquiry { rules }
  for group, summaries in summaries_by_group(cohorts, rules.default) {
    for name, reports in reports_in(summaries, rules) { inquiry.add(group, name, reports) }
  }

  for name, rule in rules.sections {
    for group, summaries in summaries_by_group(cohorts, rule) {
      inquiry.add(group, name, reports_of(summaries, name) else continue)
    }
  }

  inquiry
}

fn Inquiry.add(edit self, group: Str, section: Str, reports: Reports) {
  if reports.machines < quorum { return }
  @comparable.get_or_insert(group, Set()).add(section)
  if reports.differ { @disputed.add(section) }
}

// Whether the machine has a group for this section, in which a quorum reports it.
fn Inquiry.can_compare(self, profile: Profile, section: Str) -> Bool {
  group = profile.group(@rules.rule_for(section)) else return false
  @comparable.get(group)?.has(section) == true
}

// In order, the machine's known sections for which it has too few peers to be compared.
pub fn Inquiry.uncompared(self, profile: Profile, machine: Member) -> List<Text> {
  machine.sections.keys().filter(section => not @can_compare(profile, section)).sorted()
}

// A group that agrees is compared too, or its values couldn't count against a setting being unique.
fn Inquiry.compares(self, profile: Profile, section: Str) -> Bool {
  @disputed.has(section) and @can_compare(profile, section)
}

// By group id. Agents' polls come here for each rule, so it works out an id for each cohort, and
// not for each machine.
fn summaries_by_group(cohorts: [Cohort], rule: Rule) -> Map<Text, List<Summary>> {
  var groups = Map<Text, List<Summary>>()
  for cohort in cohorts {
    groups.get_or_insert(cohort.profile.group(rule) else continue, []).extend(cohort.summaries)
  }

  groups
}

// How many of a group's machines report a section, and whether any differs from the first.
data Reports { first: Str, machines: Int = 0, differ: Bool = false }

// By name, for each section that goes by the default rule.
fn reports_in(group: [Summary], rules: PeerRules) -> Map<Str, Reports> {
  from group

  var found = Map<Str, Reports>()
  for summary in group {
    for name, digest in summary.digests {
      if rules.sections.has(name) { continue }
      edit reports = found.get_or_insert(name, Reports { first: digest })
      reports.machines += 1
      if digest != reports.first { reports.differ = true }
    }
  }

  found
}

// Returns none if no machine there reports the section.
fn reports_of(group: [Summary], section: Str) -> Reports? {
  from group

  digests = group.filter_map(summary => (try summary.digests.get(section))[..])
  first = try digests.first()
  Reports { first, machines: digests.size, differ: digests.any(digest => digest != first) }
}

// The sections that a machine's agent should send. The usual side of a dispute is asked as well as
// the odd one, until one of its machines has answered. A section that the owner has decided about
// is asked for even if it's undisputed, since only its details show whether a correction is due.
pub fn Inquiry.wanted_from(self, state: State, viewer: Viewer, machine: Member) -> List<Text> {
  profile = viewer.profile(state, machine.id)
  missing = machine.sections.keys().filter(name => machine.sections[name].details is none)
  missing.sorted().filter(section => {
    @compares(profile, section)
      or state.decisions.count_under((viewer.owner(), machine.id, section)) > 0
  })
}

// The same, for an agent's own request.
pub fn wanted_from(state: State, viewer: Viewer, machine: Member, now: Moment) -> List<Text> {
  claim if succeeds {
    every section in result { machine.sections.has(section) }
  }

  // Agents keep polling once they've sent everything, and that needn't take a pass over the fleet.
  if machine.sections.all((_, section) => section.details is not none) { return [] }
  Inquiry(state, viewer, now).wanted_from(state, viewer, machine)
}

// How many sections the fleet's agents are being asked for, in all.
pub fn count_awaited(state: State, viewer: Viewer, now: Moment) -> Int {
  spec fleet = state.machines.all().under(viewer.owner()).keys()
  claim if succeeds
      and every (_, id) in fleet { agents.work_for(state, viewer, id, now) returns _ } {
    result == fleet.sum(((_, id)) => asked_in_work(state, viewer, id, now))
  }

  inquiry = Inquiry(state, viewer, now)
  keys = state.machines.all().under(viewer.owner()).keys()
  var total = 0
  for done, (_, id) in keys {
    invariant if every (_, any_id) in keys {
      agents.work_for(state, viewer, any_id, now) returns _
    } {
      total == keys[..done].sum(((_, earlier)) => asked_in_work(state, viewer, earlier, now))
    }

    total += inquiry.wanted_from(state, viewer, viewer.member(state, id, now)).size
  }

  total
}

// How many sections a machine's agent would find in its work.
spec fn asked_in_work(state: State, viewer: Viewer, id: Str, now: Moment) -> Int {
  if agents.work_for(state, viewer, id, now) returns work { work.send_details.size } else { 0 }
}

const share_bytes = 16_000_000

// `summary` is the sender's latest. Other machines' uploads can take it over its share, so details
// that the fleet already has are never refused.
pub fn save(edit state: State, viewer: Viewer, summary: Summary, sent: Digested) {
  key = (viewer.owner(), sent.digest[..])
  if state.details.has(key) { return }
  state.details.insert(key, Private(viewer.owner(), sent.details))
  if share_taken(state, viewer, summary) > share_bytes {
    fail error.conflict("A machine can store at most 16 MB of details.")
  }
}

fn share_taken(state: State, viewer: Viewer, summary: Summary) -> Int {
  claim result == viewer.stored_weight(state, summary.digests.values())

  digests = summary.digests.values()
  var total = 0
  for done, digest in digests {
    invariant total == viewer.stored_weight(state, digests[..done])

    if digests[..done].has(digest) { continue }
    stored = state.details.get((viewer.owner(), digest)) else continue
    total += viewer.open(stored).weight()
  }

  total
}

// Call this after replacing or removing a summary, to delete the details that only it referred to.
pub fn release(edit state: State, owner: Str, former: Summary?) {
  summary = former else return
  for _, digest in summary.digests {
    is_unused = state.machines.count_by(it => it.digest, (owner, digest)) == 0
    if is_unused { state.details.remove((owner, digest)) }
  }
}
