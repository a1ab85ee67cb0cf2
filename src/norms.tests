import ./testing/builders { group }

fn norms_of(groups: [Group], only: Setting? = none) -> List<Text> {
  fleet = Fleet { by_default: groups }
  strongest(fleet, Scope { setting: only }, 9).map(norm => {
    "{norm.key}={norm.common else "absent"} {norm.agreeing}/{norm.reporting}"
  })
}

expect norms_of([]) == []
expect norms_of([group("g", ["a=1 b=1", "a=1 b=1", "a=2 b=1"])]) == ["a=1 2/3"]
expect norms_of([group("g", ["a=1", "a=1", "b="])]) == ["a=1 2/3", "b=absent 2/3"]
expect norms_of([group("g", ["a=1", "a=1", "a=2", "a=2"])]) == []
expect norms_of([group("g", ["a=1", "a=1", "a=2", "?", "?", "?"])]) == ["a=1 2/3"]
expect norms_of([group("g", ["a=1", "a=1", "a=2", "."])]) == []

test "norms are ranked by the share that agrees, and then by the number" {
  groups = [
    group("small", ["a=1", "a=1", "a=2"]),
    group("large", ["b=1 c=1", "b=1 c=1", "b=1 c=1", "b=1 c=1", "b=2 c=1", "b=2 c=2"]),
  ]

  expect norms_of(groups) == ["c=1 5/6", "b=1 4/6", "a=1 2/3"]
  expect norms_of(groups, Setting { section: "sshd", key: "b" }) == ["b=1 4/6"]
  expect norms_of(groups, Setting { section: "cron", key: "b" }) == []
}

test "what one group shows to be unique isn't a norm in another" {
  clones = group("db", ["host=localhost", "host=localhost", "host=db3"])
  expect norms_of([clones]) == ["host=localhost 2/3"]
  fleet = [clones, group("web", ["host=web1", "host=web2", "host=web3"])]
  expect norms_of(fleet) == [] and norms_of(fleet, Setting { section: "sshd", key: "host" }) == []
}

test "a setting that only a few machines have is odd, even if each has its own value" {
  machines = ["user=eve", "user=mal", "user=trudy", "", "", "", ""]
  expect norms_of([group("g", machines)]) == ["user=absent 4/7"]
}
