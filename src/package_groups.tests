fn packages(from: Int, to: Int) -> Packages {
  Packages(List.filled_by(to - from, i => "p{from + i}"))
}

fn report(edit fleet: Map<Text, Placement>, id: Str, own: Packages, new_group: Str) {
  (group, strays) = place(fleet, id, own, new_group)
  fleet[id] = Placement { group, packages: Frozen.of(own) }
  for stray in strays { fleet[stray].group = group }
}

// Each range is a new machine's packages. A group is named after the machine that began it.
fn groups_of(ranges: [(Int, Int)]) -> Text {
  var fleet = Map<Text, Placement>()
  for i, (from, to) in ranges { report(edit fleet, "m{i}", packages(from, to), "{i}") }
  fleet.map((_, placement) => placement.group).join(" ")
}

test groups_of {
  [(0, 10), (20, 30), (0, 10), (20, 30)] => "0 1 0 1"
  [(0, 100), (0, 70)]                    => "0 0"
  [(0, 100), (0, 69)]                    => "0 1"
  [(0, 0), (0, 1), (0, 0)]               => "0 1 0"
}

test "two odd machines that report first end up with their peers" {
  expect groups_of([(0, 80), (25, 100)]) == "0 1"
  expect groups_of([(0, 80), (25, 100), (0, 100)]) == "0 0 0"
}

test "a machine between two groups joins the nearer, and doesn't merge them" {
  a = (0, 80)
  b = (25, 100)
  expect groups_of([a, a, a, b, b, b, (10, 100)]) == "0 0 0 3 3 3 3"
}

test "a machine leaves when it's no longer like anyone, and one that's alone keeps its group" {
  var fleet = Map<Text, Placement>()
  for id in ["a", "b"] { report(edit fleet, id, packages(0, 10), "first") }
  report(edit fleet, "b", packages(20, 30), "second")
  report(edit fleet, "a", packages(40, 50), "third")
  expect fleet["a"].group == "first" and fleet["b"].group == "second"
}

test "a machine that's equally like two groups stays in its own, or else joins the earlier" {
  var fleet = Map<Text, Placement>()
  for id in ["a1", "a2", "a3"] { report(edit fleet, id, packages(0, 10), "a") }
  for id in ["b1", "b2", "b3"] { report(edit fleet, id, packages(2, 12), "b") }
  report(edit fleet, "b3", packages(1, 11), "unused")
  expect fleet["b3"].group == "b"

  report(edit fleet, "b3", packages(2, 12), "unused")
  report(edit fleet, "new", packages(1, 11), "unused")
  expect fleet["new"].group == "a"
}

expect Packages(["b", "a", "b"]) == Packages(["a", "b"])

type Small = Int where 0 <= it < 8

test "machines with the same packages are always peers" (reports: List<(Small, Small)>) {
  var fleet = Map<Text, Placement>()
  for step, (machine, first) in reports {
    report(edit fleet, "m{machine}", packages(first, first + 12), "{step}")
    expect fleet.all((_, a) => fleet.all((_, b) => a.packages != b.packages or a.group == b.group))
  }
}
