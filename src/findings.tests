// These build a fleet straight in the tables, so that it can be larger than a scene's.
import tasks
import server/private_rows { Private }
import ./agents
import ./decision { Decision }
import ./labels { Labels }
import ./package_groups { Packages, Placement }
import ./peer_rules { PeerRules, Rule, SectionRules }
import ./sections { Digested, Settings }
import ./state { Machine }
import ./testing/builders { ann, put_machine }

// It's in the package group that has this number.
fn add_to_group(edit state: State, id: Str, group: Int, reported: [Digested]) {
  put_machine(edit state, id, reported)
  placement = Placement { group: "g{group}", packages: Frozen.of(Packages([])) }
  state.placements.put(("ann", id), Private("ann", placement))
}

// Has the section s1 go by `rule`, and spreads the machines over two sites and none.
fn add_sites(edit state: State, rule: Rule) {
  var sections: SectionRules = Map()
  sections["s1"] = rule
  state.peer_rules.put("ann", Private("ann", Frozen.of(PeerRules(none, sections))))
  for i, key in state.machines.all().keys() {
    var labels: Labels = Map()
    if i % 3 > 0 { labels["site"] = "{i % 3}" }
    machine = Machine { ..ann().machine(state, key.1), labels: Frozen.of(labels) }
    state.machines.put(key, Private("ann", machine))
  }
}

fn each_rule() -> Rule {
  rules: List<Rule> = [none, [], ["site"]]
  each(rules)
}

fn page(state: State, limit: PageSize, machine: Text?, from: Str = "") -> Page<Finding> {
  after = paging.decode_cursor<Cursor>(from)
  page_of(state, ann(), Moment.epoch(), machine, limit, after)
}

// ## What a page costs

// How the three machines of each group differ, on every setting.
type Difference = one_differs | one_lacks | one_has | all_differ

// Each setting's value on each of the three.
table values_of(difference: Difference) -> [Str?; 3] {
  :one_differs => ["a", "a", "b"]
  :one_lacks   => ["a", "a", none]
  :one_has     => [none, none, "a"]
  :all_differ  => ["a", "b", "c"]
}

type Length = Int where 1 <= it <= 250

test "a page needs memory for the stored details, and not for each group or section that has them" (
  key_size: Length,
  value_size: Length,
) {
  difference = each(Difference.all)
  (groups, section_count) = each((1, 64), (8, 8), (64, 1))
  versions = values_of(difference).map(value => {
    var settings: Settings = Map()
    if value is some(letter) {
      for i in 0..200 { settings[i.zero_pad(key_size)] = letter.repeat(value_size) }
    }

    Digested(settings)
  })

  var state = State {}
  for group in 0..groups {
    for i, version in versions {
      add_to_group(edit state, "m{group}-{i}", group, List.filled(section_count, version))
    }
  }

  stored = state.details.sum_by(it => it.weight, "ann")
  (found, unique) = tasks.isolated(limits: tasks.Limits { memory: 400_000 + 4 * stored }, () => {
    found_sizes = [none, some("m0-2")].map(machine => page(state, 5, machine).items.size)
    (found_sizes, unique_page(ann().fleet(state, Moment.epoch()), 5, none).items.size)
  })

  expect (found, unique) == if difference is :all_differ { ([0, 0], 5) } else { ([5, 5], 0) }
}

// ## What's on it

// A value of 3 stands for one that no other machine has, and 4 for lacking the setting.
type Level = Int where 0 <= it <= 4
type Small = Int where 0 <= it < 3
data Oddity { machine: Small, section: Small, key: Small, level: Level, is_accepted: Bool }

// Up to three groups of five, in which each machine has every value at 0 but for `oddities`.
fn drawn_fleet(oddities: [[Oddity]], has_decisions: Bool) -> State {
  var state = State {}
  for group, listed in oddities {
    for machine in 0..5 {
      id = "m{group}-{machine}"
      reported = List.filled_by(3, section => {
        var settings: Settings = Map()
        for key in reverse 0..3 {
          odd = listed.first_where(
            it => (it.machine, it.section, it.key) == (machine, section, key)
          )
          level = odd?.level else 0
          value: Text? = if level == 4 { none } else if level == 3 { id } else { "{level}" }
          if value is some(text) { settings["k{key}"] = text }
          if has_decisions and odd?.is_accepted == true {
            accepted = Decision {
              id: "{id}/{section}/{key}",
              choice: :accept,
              value,
              common: "0",
              at: Moment.epoch(),
            }

            state.decisions.put(("ann", id, "s{section}", "k{key}"), Private("ann", accepted))
          }
        }

        for key in 0..2 { settings["host{key}"] = id }
        Digested(settings)
      })

      add_to_group(edit state, id, group, reported)
    }
  }

  state
}

// The model checks a list that fits on one page, and this checks the rest against such a list.
test "short pages add up to the whole list, for the fleet and for each machine" (
  a: List<Oddity>,
  b: List<Oddity>,
  c: List<Oddity>,
  extra: Small,
) {
  var state = drawn_fleet([a, b, c], each(false, true))
  add_sites(edit state, each_rule())
  whole = page(state, 200, none)
  expect whole.next is none
  limit = 1 + extra
  for machine in [none] + ann().placements(state).keys().map(id => some(id)) {
    expected = whole.items.filter(it => machine is none or machine == it.machine)
    var from: Text? = ""
    for items in expected.chunks(limit) {
      shown = page(state, limit, machine, from else panic("a page is missing"))
      expect shown.items == items
      from = shown.next
    }

    expect if expected.is_empty() { page(state, limit, machine).items == [] } else { from is none }
  }

  fleet = ann().fleet(state, Moment.epoch())
  var after: Setting? = none
  for items in unique_page(fleet, 200, none).items.chunks(limit) {
    shown = unique_page(fleet, limit, after)
    expect shown.items == items
    after = paging.decode_cursor<Setting>(shown.next else "")
  }

  expect after is none
}

// ## Own keys

// `own` has the values of keys that no other machine of its group has, and `shared` the settings
// whose keys others may have too.
type Values = List<Bool> where it.size <= 3
data Host { own: Values, shared: Map<Small, Bool>, presence: Presence }
type Hosts = List<Host> where it.size <= 7

// A host's section is unknown at 6, and awaited at 7.
type Presence = Int where 0 <= it <= 7

fn Host.settings(self, number: Int) -> Settings {
  var settings: Settings = Map()
  for i, value in @own { settings["own{number}-{i}"] = "{value}" }
  for key, value in @shared { settings["shared{key}"] = "{value}" }
  if @presence == 7 { settings["unsent"] = "" }
  settings
}

fn add_host(edit state: State, group: Int, number: Int, host: Host) {
  sent = Digested(host.settings(number))
  reported: List<Digested> = if host.presence == 6 { [] } else { [sent] }
  add_to_group(edit state, "m{group}-{number}", group, reported)
  if host.presence == 7 { state.details.remove(("ann", sent.digest)) }
}

// README.md's rule, for a group whose known sections are `known`.
fn is_covered(known: [Settings], key: Str) -> Bool {
  [value] = known.filter_map(it => copy try it.get(key)) else return false
  alike = known.count(settings => {
    settings.any((other, its) => its == value and known.count(it => it.has(other)) == 1)
  })

  alike >= 3 and alike > known.size - alike
}

test "every oddity is listed and can be decided, but for the own keys that the rule covers" (
  a: Hosts,
  b: Hosts,
) {
  var state = State {}
  for group, hosts in [a, b] {
    for number, host in hosts { add_host(edit state, group, number, host) }
  }

  fleet = ann().fleet(state, Moment.epoch())
  unique = unique_page(fleet, 200, none).items.map(it => copy it.key)
  listed = page(state, 200, none).items
  for group in fleet.groups("s0") {
    known = group.members.filter_map(it => copy (try it.sections.get("s0")?.details).settings)
    for key in Set.of(known.flat_map(it => it.keys())) {
      setting = Setting { section: "s0", key }
      is_hidden = unique.has(key) or is_covered(known, key)
      commons: List<Text?> = [none, "false", "true"]
      for at, member in group.members {
        odd = commons.filter_map(common => group.finding(at, setting, common))
        expected: Finding? = if is_hidden { none } else { odd.first() }
        expect listed.first_where(it => it.machine == member.id and it.key == key) == expected
        expect find(fleet, member.id, setting) == expected
      }
    }
  }
}

// ## What's asked for

// One section of one machine, which lacks a setting that's none.
data Pair { a: Level?, b: Level? }

// The two sections of each of a group's machines.
type Team = List<(Pair, Pair)> where it.size <= 5
type Teams = List<Team> where it.size <= 4

fn Pair.digested(self) -> Digested {
  var settings: Settings = Map()
  if @a is some(value) { settings["a"] = "{value}" }
  if @b is some(value) { settings["b"] = "{value}" }
  Digested(settings)
}

// This doesn't say whom to ask, only that leaving the others out mustn't change the answer.
test "the details that are asked for give the same answers as having them all" (
  drawn: Teams,
  usual: (Pair, Pair),
) {
  // Drawn groups seldom agree, so this adds one that does.
  teams = drawn + [List.filled(each(2, 3, 5), usual)]
  var complete = State {}
  for group, team in teams {
    for i, (first, second) in team {
      add_to_group(edit complete, "m{group}-{i}", group, [first.digested(), second.digested()])
    }
  }

  add_sites(edit complete, each_rule())
  now = Moment.epoch()
  var answered = copy complete
  answered.details.clear()
  for (_, id) in complete.machines.all().keys() {
    for name in agents.work_for(answered, ann(), id, now).send_details {
      key = ("ann", ann().member(complete, id, now).sections[name].digest)
      answered.details.put(key, try complete.details.get(key))
    }
  }

  expect asking.count_awaited(answered, ann(), now) == 0
  expect page(answered, 200, none) == page(complete, 200, none)
  expect unique_page(ann().fleet(answered, now), 200, none)
    == unique_page(ann().fleet(complete, now), 200, none)
}
