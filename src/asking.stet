// Works out which sections each agent is asked to send in full, and which can't be compared.
import ./access { Viewer }
import ./agents
import ./fleet { Member }
import ./package_groups
import ./peer_counts
import ./peer_rules { PeerRules, Profile, Rule }
import ./sections { Summary }
import ./state { State }

// What a fleet's machines are compared on. Finding that takes a pass over all their summaries, so a
// request does it once.
pub type Inquiry {
  rules: Frozen<PeerRules>,
  disputed: Set<Text> = Set(),               // the sections that any group disputes
  comparable: Map<Text, Set<Text>> = Map(),  // by group id, the sections that a quorum reports
}

pub fn Inquiry.new(state: State, viewer: Viewer, now: Moment) -> Inquiry {
  rules = viewer.peer_rules(state)
  cohorts = cohorts_of(state, viewer, now)
  var inquiry = Inquiry { rules }

  // The sections that go by the default share their groups, so one pass counts them all.
  for group, summaries in summaries_by_group(cohorts, rules.default) {
    var by_section = Map<Str, Reports>()
    for summary in summaries {
      for name, digest in summary.digests {
        if not rules.sections.has(name) { by_section.get_or_insert(name, Reports {}).add(digest) }
      }
    }

    for name, reports in by_section { inquiry.add(group, name, reports) }
  }

  for name, rule in rules.sections {
    for group, summaries in summaries_by_group(cohorts, rule) {
      var reports = Reports {}
      for summary in summaries { reports.add(summary.digests.get(name) else continue) }
      inquiry.add(group, name, reports)
    }
  }

  inquiry
}

fn Inquiry.add(edit self, group: Str, section: Str, reports: Reports) {
  if reports.machines < peer_counts.quorum { return }
  @comparable.get_or_insert(group, Set()).add(section)
  if reports.differ { @disputed.add(section) }
}

// Whether the machine has a group for this section, in which a quorum reports it.
fn Inquiry.can_compare(self, profile: Profile, section: Str) -> Bool {
  group = profile.group(@rules.rule_for(section)) else return false
  @comparable.get(group)?.has(section) == true
}

// In order, the machine's known sections for which it has too few peers to be compared.
pub fn Inquiry.uncompared(self, profile: Profile, machine: Member) -> List<Text> {
  machine.sections.keys().filter(section => not @can_compare(profile, section)).sorted()
}

// In order, the sections that a machine's agent should send. The usual side of a dispute is asked
// as well as the odd one, until one of its machines has answered. So is a group that agrees, or its
// values couldn't count against a setting being unique. A section that the owner has decided about
// is asked for even if it's undisputed, since only its details show whether a correction is due.
pub fn Inquiry.awaited(self, state: State, viewer: Viewer, machine: Member) -> List<Text> {
  profile = viewer.profile(state, machine.id)
  missing = machine.sections.keys().filter(name => machine.sections[name].details is none)
  missing.sorted().filter(section => {
    (@disputed.has(section) and @can_compare(profile, section))
      or state.decisions.count_under((viewer.owner(), machine.id, section)) > 0
  })
}

// The same, for an agent's own request.
pub fn sections_to_send(state: State, viewer: Viewer, machine: Member, now: Moment) -> List<Text> {
  claim if succeeds {
    every section in result { machine.sections.has(section) }
  }

  // Agents keep polling once they've sent everything, and that needn't take a pass over the fleet.
  if machine.sections.all((_, section) => section.details is not none) { return [] }
  Inquiry(state, viewer, now).awaited(state, viewer, machine)
}

// How many sections the fleet's agents are being asked for, in all.
pub fn count_awaited(state: State, viewer: Viewer, now: Moment) -> Int {
  spec fleet = state.machines.all().under(viewer.owner()).keys()
  claim if succeeds
      and every (_, id) in fleet { agents.work_for(state, viewer, id, now) returns _ } {
    result == fleet.sum(((_, id)) => asked_in_work(state, viewer, id, now))
  }

  inquiry = Inquiry(state, viewer, now)
  keys = state.machines.all().under(viewer.owner()).keys()
  var total = 0
  for done, (_, id) in keys {
    invariant if every (_, any_id) in keys {
      agents.work_for(state, viewer, any_id, now) returns _
    } {
      total == keys[..done].sum(((_, earlier)) => asked_in_work(state, viewer, earlier, now))
    }

    total += inquiry.awaited(state, viewer, viewer.member(state, id, now)).size
  }

  total
}

// How many sections a machine's agent would find in its work.
spec fn asked_in_work(state: State, viewer: Viewer, id: Str, now: Moment) -> Int {
  if agents.work_for(state, viewer, id, now) returns work { work.send_details.size } else { 0 }
}

// ## Counting the reports

// The summaries of the machines that share a profile, and so are peers for every section.
data Cohort { profile: Profile, summaries: List<Summary> }

// This leaves out the machines that have no summary, or one that has expired.
fn cohorts_of(state: State, viewer: Viewer, now: Moment) -> List<Cohort> {
  var cohorts = Map<(Text?, List<Text>), Cohort>()
  for row in state.machines.all().under(viewer.owner()) {
    machine = viewer.open(row.value())
    summary = machine.summary else continue
    if summary.has_expired(now) { continue }
    package_group = viewer.placement(state, row.key().1)?.group
    pairs = machine.labels.map((name, value) => "{name}={value}").sorted()
    empty = Cohort { profile: Profile { labels: machine.labels, package_group }, summaries: [] }
    cohorts.get_or_insert((package_group, pairs), empty).summaries.push(summary)
  }

  cohorts.values()
}

// By group id. Agents' polls come here for each rule, so it works out an id for each cohort, and
// not for each machine.
fn summaries_by_group(cohorts: [Cohort], rule: Rule) -> Map<Text, List<Summary>> {
  var groups = Map<Text, List<Summary>>()
  for cohort in cohorts {
    groups.get_or_insert(cohort.profile.group(rule) else continue, []).extend(cohort.summaries)
  }

  groups
}

// How many of a group's machines report a section, and whether any differs from the first.
data Reports { first: Str = "", machines: Int = 0, differ: Bool = false }

fn Reports.add(edit self, digest: Str) {
  from digest

  if @machines == 0 { @first = digest } else if digest != @first { @differ = true }
  @machines += 1
}
