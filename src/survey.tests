import ./fleet { Member, Section }
import ./sections { Key, Value }

// Each machine's section is written as "key=value key=value". "?" wasn't reported, and "." is
// awaited.
fn group(id: Str, machines: [Str]) -> Group {
  members = List.filled_by(machines.size, i => {
    var reported = Map<Text, Section>(), settings = Map<Key, Value>()
    for word in machines[i].words() { settings[word.cut('=').0] = word.cut('=').1 else "" }
    details = if machines[i] == "." { none } else { some(Frozen.of(Details { settings })) }
    if machines[i] != "?" { reported["sshd"] = Section { digest: machines[i], details } }
    Member { id: "{id}{i}", name: "{id}{i}", sections: reported }
  })

  Group { id, members }
}

fn norms_of(groups: [Group], only: Setting? = none) -> List<Text> {
  Survey(groups, only).norms.map(norm => {
    "{norm.setting.key}={norm.common else "absent"} {norm.agreeing}/{norm.reporting}"
  })
}

expect norms_of([]) == []
expect norms_of([group("g", ["a=1 b=1", "a=1 b=1", "a=2 b=1"])]) == ["a=1 2/3"]
expect norms_of([group("g", ["a=1", "a=1", "b="])]) == ["a=1 2/3", "b=absent 2/3"]
expect norms_of([group("g", ["a=1", "a=1", "a=2", "a=2"])]) == []
expect norms_of([group("g", ["a=1", "a=1", "a=2", "?", "?", "?"])]) == ["a=1 2/3"]
expect norms_of([group("g", ["a=1", "a=1", "a=2", "."])]) == []

test "norms are ranked by the share that agrees, and then by the number" {
  groups = [
    group("small", ["a=1", "a=1", "a=2"]),
    group("large", ["b=1 c=1", "b=1 c=1", "b=1 c=1", "b=1 c=1", "b=2 c=1", "b=2 c=2"]),
  ]

  expect norms_of(groups) == ["c=1 5/6", "b=1 4/6", "a=1 2/3"]
  expect norms_of(groups, Setting { section: "sshd", key: "b" }) == ["b=1 4/6"]
  expect norms_of(groups, Setting { section: "cron", key: "b" }) == []
}
