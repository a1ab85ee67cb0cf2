// Which oddities are listed, in what order, and which are meant to differ.
import server/scenarios { day, wait }
import ../main { with_server }
import ../testing/as_agent { check_in_together }
import ../testing/as_owner { awaited, decide, enroll_many, findings, log_in, sign_up }
import ../testing/fleets { summarized, surveyed }

test "oddities are ranked by how strongly the peers agree, and hostnames aren't odd"
    with scenarios {
  with_server(() => {
    ann = sign_up("ann")
    web = surveyed(ann, "web", [
      "host=a root=no port=22",
      "host=b root=no port=22",
      "host=c root=no port=22",
      "host=d root=no port=2222",
      "host=e root=yes",
    ])

    _ = surveyed(ann, "db", ["host=localhost", "host=localhost", "host=db2 debug=on"])
    all = findings(ann)
    expect all.size == 4 and all[0] == "web4 root=yes, not no: 4/0/0/0"
    expect all[1] == "db2 debug=on, not null: 2/0/0/0"
    expect all[2..].sorted()
      == ["web3 port=2222, not 22: 3/1/0/0", "web4 port=null, not 22: 3/1/0/0"]
    expect findings(ann, "?machine={web[3].id}") == ["web3 port=2222, not 22: 3/1/0/0"]
    expect ann.get("/unique-settings").json_at("items")
      == `[{"section":"sshd","key":"host","machines":8,"unshared":6}]`
  })
}

test "a peer that fails to report, or falls silent, is left out of the count" with scenarios {
  with_server(() => {
    ann = sign_up("ann")
    web = surveyed(ann, "web", ["a=2", "a=1", "a=1", "a=1", "a=1"])
    _ = web[4].summarize("web", [("sshd", "a=3")])
    expect findings(ann) == ["web0 a=2, not 1: 3/0/1/0"]
    _ = web[4].summarize("web", [])
    expect findings(ann) == ["web0 a=2, not 1: 3/0/0/1"]

    wait(6 * day)
    for i in 0..3 {
      _ = web[i].summarize("web", [("sshd", if i == 0 { "a=2" } else { "a=1" })])
    }

    wait(day)
    expect findings(log_in("ann")) == ["web0 a=2, not 1: 2/0/0/2"]
    _ = web[0].summarize("web", [])
    expect findings(log_in("ann")) == []
  })
}

// ## Settings that are naturally unique

test "a group that agrees has its say in whether a setting is unique" with scenarios {
  set_time_limit(5m)
  with_server(() => {
    ann = sign_up("ann")
    web = summarized(ann, "web", List.filled(100, "root=no role=web"))
    expect web.all(agent => agent.asked_for() == [])

    roots: List<Text> = ["root=no", "root=no", "root=yes"]
    db = summarized(ann, "db", roots)
    expect web.all(agent => agent.asked_for() == ["sshd"])
    web[7].answer([("sshd", "root=no role=web")])
    expect web.all(agent => agent.asked_for() == [])

    for i, agent in db { agent.answer([("sshd", roots[i])]) }
    _ = surveyed(ann, "lab", ["root=no", "root=yes", "root=prohibit-password"])
    expect ann.get("/unique-settings").json_at("items") == "[]"
    expect findings(ann) == ["db2 root=yes, not no: 2/0/0/0"]
  })
}

test "a value that's naturally unique can't be adopted" with scenarios {
  with_server(() => {
    ann = sign_up("ann")
    db = surveyed(ann, "db", ["a=db0", "a=localhost", "a=localhost"])
    _ = surveyed(ann, "web", ["a=web0", "a=web1", "a=web2"])
    expect decide(ann, "adopt", db[0], "db0", "localhost").status() == 409
  })
}

// This is the limit of rule 4 in NOTES.md.
test "a hostname that most clones share looks like a norm, until other machines show otherwise"
    with scenarios {
  with_server(() => {
    ann = sign_up("ann")
    web = surveyed(ann, "web", ["a=localhost", "a=localhost", "a=localhost", "a=web3", "a=web4"])
    expect findings(ann)
      == ["web3 a=web3, not localhost: 3/1/0/0", "web4 a=web4, not localhost: 3/1/0/0"]
    expect web.all(agent => agent.corrections() == [])

    // Only the details that have arrived are evidence.
    hosts: List<Text> = ["a=db0", "a=db1", "a=db2"]
    db = summarized(ann, "db", hosts)
    expect findings(ann).size == 2
    for i, agent in db { agent.answer([("sshd", hosts[i])]) }
    expect findings(ann) == []
    expect decide(ann, "adopt", web[3], "web3", "localhost").status() == 409
  })
}

// ## Own keys

const root_disks: List<Text> = ["UUID=0=/", "UUID=1=/", "UUID=2=/"]

test "no machine is told to remove its root disk, which is its own key" with scenarios {
  with_server(() => {
    ann = sign_up("ann")
    web = surveyed(ann, "web", root_disks, "fstab")
    expect findings(ann) == [] and awaited(ann) == 0
    expect ann.get("/unique-settings").json_at("items") == "[]"
    for choice in ["adopt", "accept"] {
      expect decide(ann, choice, web[0], "/", none, "UUID=0", "fstab").status() == 409
    }

    expect web.all(agent => agent.corrections() == [])
  })
}

test "a hundred machines' own keys don't bury the real findings" with scenarios {
  set_time_limit(5m)
  with_server(() => {
    ann = sign_up("ann")
    check_in_together(enroll_many(ann, "web", 100), i => {
      usb = if i == 7 { "UUID=x=/mnt/usb" } else { "" }
      root = if i < 2 { "yes" } else { "no" }
      [("fstab", "UUID=r{i}=/ UUID=s{i}=swap tmpfs=/tmp {usb}"), ("ssh", "root={root}")]
    })

    expect findings(ann) == [
      "web7 UUID=x=/mnt/usb, not null: 99/0/0/0",
      "web0 root=yes, not no: 98/1/0/0",
      "web1 root=yes, not no: 98/1/0/0",
    ]
  })
}

test "own keys are odd unless more than half have one, with the same value" with scenarios {
  with_server(() => {
    (ann, bo) = (sign_up("ann"), sign_up("bo"))
    web = surveyed(ann, "web", root_disks + ["", "", ""], "fstab")
    expect findings(ann) == [0, 1, 2].map(i => "web{i} UUID={i}=/, not null: 5/0/0/0")
    expect ann.delete("/machines/{web[5].id}").status() == 204
    expect findings(ann) == []

    _ = surveyed(bo, "web", [1, 2, 3].map(n => "10.0.0.{n}=web{n}"), "hosts")
    expect findings(bo) == [1, 2, 3].map(n => "web{n - 1} 10.0.0.{n}=web{n}, not null: 2/0/0/0")
  })
}

test "two own keys are odd, and an adoption outlasts the third" with scenarios {
  with_server(() => {
    ann = sign_up("ann")
    web = surveyed(ann, "web", ["a=yes", "b=yes", ""])
    expect findings(ann) == ["web0 a=yes, not null: 2/0/0/0", "web1 b=yes, not null: 2/0/0/0"]
    expect decide(ann, "adopt", web[0], "yes", none).status() == 201
    web[2].check_in([("sshd", "c=yes")])
    expect findings(ann) == [] and web[0].corrections() == ["a: yes to null"]
  })
}
