// Who is compared with whom: package groups, peer rules and the labels that those go by.
import json
import server/scenarios { TestClient, day, kill, start, wait }
import ../main { with_server }
import ../testing/as_agent { Agent, check_in_together }
import ../testing/as_owner {
  awaited, decide, enroll, enroll_many, findings, first_rules, grouped_names, labels_of, log_in,
  net_by_site, put_labels, set_rules, sign_up,
}
import ../testing/fleets { summarized }
import ../testing/replies { rows }

// ## Setting the peer rules

test "peer rules are replaced whole, and read back with each list sorted" with scenarios {
  with_server(() => {
    ann = sign_up("ann")
    expect ann.get("/peer-rules").body == first_rules
    set_rules(ann, net_by_site)
    set_rules(ann, `{"default":["site","role"],"sections":{"app":["b","a"],"cron":null,"sshd":[]}}`)
    kill()
    start([])
    expect ann.get("/peer-rules").body
      == `{"default":["role","site"],"sections":{"app":["a","b"],"cron":null,"sshd":[]}}`
    expect sign_up("bo").get("/peer-rules").body == first_rules
  })
}

// Each list has `names` of the longest names.
fn rules_of_size(sections: Int, names: Int) -> Text {
  list = List.filled_by(names, i => i.zero_pad(64))
  by_section = Map.of_pairs(List.filled_by(sections, i => (i.zero_pad(64), copy list)))
  json.object().put("default", list).put("sections", by_section).finish()
}

test "malformed peer rules change nothing" with scenarios {
  with_server(() => {
    ann = sign_up("ann")
    largest = rules_of_size(64, 8)
    set_rules(ann, largest)
    for rules in [
      rules_of_size(65, 1),
      rules_of_size(0, 9),
      `{"default":["site","site"],"sections":{}}`,
      `{"default":null,"sections":{"net":["site","role","site"]}}`,
      `{"default":["Site"],"sections":{}}`,
      `{"default":"site","sections":{}}`,
      `{"default":null,"sections":{"Net":[]}}`,
      `{"default":null,"sections":null}`,
      `{"default":null}`,
      `{"sections":{}}`,
    ] {
      expect ann.put("/peer-rules", rules).status() == 400
    }

    expect ann.get("/peer-rules").body == largest
  })
}

// ## Listing the groups

test "machines are grouped by their packages" with scenarios {
  with_server(() => {
    ann = sign_up("ann")
    (web1, web2, db) = (enroll(ann, "web1"), enroll(ann, "web2"), enroll(ann, "db"))
    _ = enroll(ann, "silent")
    _ = db.client.put("/agent/summary", `{"packages":["libc","postgres"],"sections":{}}`)
    for web in [web1, web2] {
      _ = web.client.put("/agent/summary", `{"packages":["libc","nginx"],"sections":{}}`)
    }

    expect grouped_names(ann) == ["web1 web2", "db"]

    // Failing to list the packages isn't the same as having none.
    _ = web2.client.put("/agent/summary", `{"packages":null,"sections":{}}`)
    expect grouped_names(ann) == ["web1 web2", "db"]

    _ = web2.client.put("/agent/summary", `{"packages":["postgres","libc"],"sections":{}}`)
    expect grouped_names(ann) == ["db web2", "web1"]
    _ = ann.delete("/machines/{web1.id}")
    expect grouped_names(ann) == ["db web2"]
  })
}

test "groups are listed largest first, and then by when their first machines were enrolled"
    with scenarios {
  with_server(() => {
    ann = sign_up("ann")
    agents = ["web1", "db1", "db2", "web2"].map(name => enroll(ann, name))
    for (i, role) in [(1, "db"), (2, "db"), (3, "web"), (0, "web")] {
      expect agents[i].summarize(role, []).status() == 204
    }

    expect grouped_names(ann) == ["web1 web2", "db1 db2"]
    expect enroll(ann, "db3").summarize("db", []).status() == 204
    expect grouped_names(ann) == ["db1 db2 db3", "web1 web2"]
  })
}

test "a section's groups go by labels, and those that lack one are left in their package groups"
    with scenarios {
  with_server(() => {
    ann = sign_up("ann")
    for (name, packages, labels) in [
      ("db1", "db", "site=ams"),
      ("web1", "web", "site=ams"),
      ("web2", "web", "role=web"),
      ("web3", "web", ""),
    ] {
      _ = enroll(ann, name, labels).summarize(packages, [])
    }

    _ = (enroll(ann, "new1", "site=ams"), enroll(ann, "new2"))
    set_rules(ann, `{"default":["site"],"sections":{"cron":null,"sshd":[]}}`)
    for query in ["", "?section=", "?section=cron"] {
      expect grouped_names(ann, query) == ["web1 web2 web3", "db1"]
    }

    expect grouped_names(ann, "?section=net") == ["db1 new1 web1", "web2 web3"]
    expect rows(ann.get("/groups?section=net"), `{id}`)
      == ["site=ams", rows(ann.get("/groups"), `{id}`)[0]]
    expect grouped_names(ann, "?section=sshd") == ["db1 new1 new2 web1 web2 web3"]
    expect rows(ann.get("/groups?section=sshd"), `{id}`) == ["all"]
    expect ann.get("/groups?section=Net").status() == 400
  })
}

// ## Comparing by labels

// Four machines at ams, and n1 to n3 at nyc, which it returns. Their only section is "net".
fn two_sites(owner: TestClient) -> List<Agent> {
  ams = List.filled_by(4, i => enroll(owner, "a{i + 1}", "site=ams"))
  nyc = List.filled_by(3, i => enroll(owner, "n{i + 1}", "site=nyc"))
  servers = ["ams", "ams", "ams", "ams", "nyc", "nyc", "home"]
  check_in_together(ams + nyc, i => [("net", "dns={servers[i]}")])
  nyc
}

test "with net by site, one site isn't told to take another's settings" with scenarios {
  with_server(() => {
    ann = sign_up("ann")
    _ = two_sites(ann)
    by_packages: List<Text> = [
      "n1 dns=nyc, not ams: 4/2/0/0",
      "n2 dns=nyc, not ams: 4/2/0/0",
      "n3 dns=home, not ams: 4/2/0/0",
    ]

    expect findings(ann) == by_packages
    set_rules(ann, net_by_site)
    expect findings(ann) == ["n3 dns=home, not nyc: 2/0/0/0"]
    expect rows(ann.get("/findings"), `{group}`) == ["site=nyc"]
    expect grouped_names(ann) == ["a1 a2 a3 a4 n1 n2 n3"]
    expect grouped_names(ann, "?section=net") == ["a1 a2 a3 a4", "n1 n2 n3"]
    expect rows(ann.get("/groups?section=net"), `{id}`) == ["site=ams", "site=nyc"]
    set_rules(ann, first_rules)
    expect findings(ann) == by_packages
  })
}

// Each machine's, in the order that they were enrolled.
fn uncompared(owner: TestClient) -> List<Text> { rows(owner.get("/machines"), `{uncompared}`) }

test "comparing the whole fleet asks for a hand-built machine's details, and finds its oddity"
    with scenarios {
  with_server(() => {
    ann = sign_up("ann")
    web = summarized(ann, "nginx", ["root=no", "root=no", "root=no"])
    hand_built = summarized(ann, "telnetd", ["root=yes"])[0]
    _ = enroll(ann, "new1")
    at_first: List<Text> = ["[]", "[]", "[]", `["sshd"]`, "[]"]
    expect findings(ann) == [] and awaited(ann) == 0 and uncompared(ann) == at_first

    set_rules(ann, `{"default":[],"sections":{}}`)
    expect awaited(ann) == 4
    for agent in web { agent.answer([("sshd", "root=no")]) }
    hand_built.answer([("sshd", "root=yes")])
    expect findings(ann) == ["telnetd0 root=yes, not no: 3/0/0/1"] and awaited(ann) == 0
    expect rows(ann.get("/findings"), `{group}`) == ["all"]
    expect uncompared(ann) == List.filled(5, "[]")

    set_rules(ann, `{"default":[],"sections":{"sshd":null}}`)
    expect findings(ann) == [] and awaited(ann) == 0 and uncompared(ann) == at_first
  })
}

test "a mistyped label shows as uncompared, on its machine and on the peers that it leaves"
    with scenarios {
  with_server(() => {
    ann = sign_up("ann")
    set_rules(ann, `{"default":["site","role"],"sections":{}}`)
    apps = [8, 8, 4, 2, 2, 8].map(workers => "workers={workers}")
    agents = List.filled_by(6, i => {
      enroll(ann, "m{i + 1}", if i < 3 { "role=web site=ams" } else { "role=web" })
    })

    check_in_together(agents, i => [("app", apps[i])])
    expect findings(ann) == ["m6 workers=8, not 2: 2/0/0/0", "m3 workers=4, not 8: 2/0/0/0"]
    expect rows(ann.get("/findings"), `{group}`)
      == rows(ann.get("/groups"), `{id}`) + ["role=web,site=ams"]

    expect put_labels(ann, agents[0], "role=web site=asm").status() == 204
    expect findings(ann) == ["m6 workers=8, not 2: 2/0/0/0"]
    expect uncompared(ann) == List<Text>.filled(3, `["app"]`) + List<Text>.filled(3, "[]")
  })
}

test "a machine with no group has all its sections uncompared, for as long as they're known"
    with scenarios {
  with_server(() => {
    ann = sign_up("ann")
    agents = enroll_many(ann, "m", 3)
    for agent in agents {
      _ = agent.summarize_with(none, [("sshd", "a=1"), ("cron", "a=1")])
    }

    expect ann.get("/machines/{agents[0].id}").json_at("uncompared") == `["cron","sshd"]`
    wait(7 * day)
    expect uncompared(log_in("ann")) == List.filled(3, "[]")
  })
}

test "sites that each agree aren't asked for details, even if they've listed no packages"
    with scenarios {
  with_server(() => {
    ann = sign_up("ann")
    set_rules(ann, net_by_site)
    sites = ["ams", "ams", "ams", "nyc", "nyc", "nyc", "sfo"]
    agents = sites.map(site => enroll(ann, site, "site={site}"))
    for i, agent in agents { _ = agent.summarize_with(none, [("net", "dns={sites[i]}")]) }
    expect awaited(ann) == 0

    expect put_labels(ann, agents[6], "site=nyc").status() == 204
    expect awaited(ann) == 7 and agents.all(agent => agent.asked_for() == ["net"])
  })
}

test "what's naturally unique goes by the section's groups" with scenarios {
  with_server(() => {
    ann = sign_up("ann")
    sites = ["ams", "ams", "ams", "nyc", "nyc", "nyc"]
    agents = sites.map(site => enroll(ann, site, "site={site}"))
    check_in_together(agents, i => [("net", "slot={i % 3}")])
    expect awaited(ann) == 0
    expect ann.get("/unique-settings").json_at("items") == "[]"
    set_rules(ann, net_by_site)
    expect ann.get("/unique-settings").json_at("items")
      == `[{"section":"net","key":"slot","machines":6,"unshared":6}]`
  })
}

test "earlier decisions outlast new rules and labels, and new ones go by the new groups"
    with scenarios {
  with_server(() => {
    ann = sign_up("ann")
    nyc = two_sites(ann)
    expect decide(ann, "adopt", nyc[0], "nyc", "ams", "dns", "net").text_at("status") == "pending"
    expect decide(ann, "accept", nyc[1], "nyc", "ams", "dns", "net").text_at("status") == "accepted"
    earlier = ann.get("/decisions").body

    set_rules(ann, net_by_site)
    for labels in ["site=ams", "", "site=nyc"] {
      expect ann.get("/decisions").body == earlier and nyc[0].corrections() == ["dns: nyc to ams"]
      expect put_labels(ann, nyc[0], labels).status() == 204
    }

    expect decide(ann, "adopt", nyc[2], "home", "ams", "dns", "net").status() == 409
    expect decide(ann, "adopt", nyc[2], "home", "nyc", "dns", "net").status() == 201
  })
}

test "no agent, other owner or restart moves a machine out of the group that its labels give it"
    with scenarios {
  with_server(() => {
    (ann, bo) = (sign_up("ann"), sign_up("bo"))
    n3 = two_sites(ann)[2]
    set_rules(ann, net_by_site)
    before = ann.get("/findings")
    expect findings(ann) == ["n3 dns=home, not nyc: 2/0/0/0"]

    expect n3.summarize("db", [("net", "dns=home")]).status() == 204
    expect grouped_names(ann) == ["a1 a2 a3 a4 n1 n2", "n3"]
    expect bo.get("/peer-rules").body == first_rules
    n4 = enroll(bo, "n4", "site=nyc")
    expect n4.summarize("web", [("net", "dns=home")]).status() == 204
    expect n4.send("net", "dns=home").status() == 204
    expect ann.get("/findings").body == before.body

    kill()
    start([])
    expect labels_of(ann, n3) == `{"site":"nyc"}` and ann.get("/peer-rules").body == net_by_site
    expect ann.get("/findings").body == before.body
  })
}
