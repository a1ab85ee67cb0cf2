// These tests run the real server on a simulated network, disk and clock.
import tasks
import time
import server/access_test { Customer }
import server/request_search
import server/scenarios {
  Reply, TestClient, anonymous, kill, set_disk_fault, start, stored_rows, wait,
}
import server/two_worlds
import ./testing/as_agent { Agent, check_in_together, empty_summary }
import ./testing/as_owner {
  decide, decisions_of, enroll, enroll_like, enrolled, findings, first_decision, labels_of, log_in,
  named, net_by_site, put_labels, set_rules, sign_up, withdraw_first,
}
import ./testing/fleets { summarized, surveyed, twice_accepted }
import ./testing/history
import ./testing/model

pub fn with_server(scene: fn()) { scenarios.run(main, scene) }

// ## Enrolling a machine like another

const web_at_ams = `{"role":"web","site":"ams"}`

// Returns web1 to web5, which have 8 workers, and big1, whose 32 are accepted.
fn with_big1(owner: TestClient) -> (List<Agent>, Agent) {
  web = List.filled_by(5, i => enroll(owner, "web{i + 1}", "role=web site=ams"))
  big1 = enroll(owner, "big1", "role=web site=ams")
  check_in_together(web + [big1], i => [("app", if i < 5 { "workers=8" } else { "workers=32" })])
  expect decide(owner, "accept", big1, "32", "8", "workers", "app").status() == 201
  (web, big1)
}

test "a clone has the original's labels unless it's given its own, and nothing that was reported"
    with scenarios {
  with_server(() => {
    ann = sign_up("ann")
    (_, big1) = with_big1(ann)
    (original, groups) = (ann.get("/machines/{big1.id}").body, ann.get("/groups").body)
    cases: List<(Text?, Text)> = [(none, web_at_ams), ("site=nyc", `{"site":"nyc"}`), ("", "\{}")]
    for (sent, labels) in cases {
      reply = enroll_like(ann, "big2", big1.id, sent)
      expect reply.status() == 201 and reply.json_at("labels") == labels
      expect reply.json_at("reported_at") == "null" and reply.json_at("sections") == "[]"
      big2 = enrolled(reply)
      expect labels_of(ann, big2) == labels and ann.get("/groups").body == groups

      // Its key speaks for it alone.
      expect big2.client.put("/agent/summary", empty_summary).status() == 204
      expect ann.get("/machines/{big2.id}").json_at("reported_at") != "null"
      expect ann.get("/machines/{big1.id}").body == original
    }

    big1.check_in([("app", "workers=32")])
  })
}

test "a clone has its own copy of an acceptance, whose status goes by its own reports"
    with scenarios {
  with_server(() => {
    ann = sign_up("ann")
    (web, big1) = with_big1(ann)
    original = ann.get("/decisions?machine={big1.id}")
    wait(1h)
    began = Clock.now()
    big2 = enrolled(enroll_like(ann, "big2", big1.id))
    expect decisions_of(ann, big2) == ["app workers accept 32 8 unknown"]
    expect first_decision(ann, big2, "id") != original.text_at("items.0.id")
    decided_at = time.parse(first_decision(ann, big2, "decided_at")) else panic("it's a time")
    expect began.ms() <= decided_at.ms() <= Clock.now().ms()

    big2.check_in([("app", "workers=32")])
    expect findings(ann) == [] and decisions_of(ann, big2) == ["app workers accept 32 8 accepted"]
    big2.check_in([("app", "workers=16")])
    expect decisions_of(ann, big2) == ["app workers accept 32 8 lapsed"]
    expect findings(ann) == ["big2 workers=16, not 8: 5/1/0/0"]
    expect ann.get("/decisions?machine={big1.id}").body == original.body
    expect original.text_at("items.0.status") == "accepted"

    // Its own labels make no difference, and big2's copy has lapsed.
    for labels in ["site=nyc", ""] {
      clone = enrolled(enroll_like(ann, "big3", big1.id, labels))
      expect decisions_of(ann, clone) == ["app workers accept 32 8 unknown"]
      expect decisions_of(ann, enrolled(enroll_like(ann, "big4", big2.id, labels))) == []
    }

    web6 = enrolled(enroll_like(ann, "web6", web[0].id))
    expect labels_of(ann, web6) == web_at_ams and decisions_of(ann, web6) == []
  })
}

test "a clone keeps its labels and decisions, whatever becomes of the original" with scenarios {
  with_server(() => {
    ann = sign_up("ann")
    (_, big1) = with_big1(ann)
    big2 = enrolled(enroll_like(ann, "big2", big1.id))
    big2.check_in([("app", "workers=32")])
    withdraw_first(ann, big1)
    expect findings(ann) == ["big1 workers=32, not 8: 5/1/0/0"]
    expect decisions_of(ann, big2) == ["app workers accept 32 8 accepted"]

    expect put_labels(ann, big1, "").status() == 204
    expect ann.delete("/machines/{big1.id}").status() == 204
    kill()
    start([])
    big3 = enrolled(enroll_like(ann, "big3", big2.id))
    expect labels_of(ann, big2) == web_at_ams and labels_of(ann, big3) == web_at_ams
    expect decisions_of(ann, big2) == ["app workers accept 32 8 accepted"]
    expect decisions_of(ann, big3) == ["app workers accept 32 8 unknown"]
  })
}

test "the original keeps its labels and decisions, whatever becomes of a clone" with scenarios {
  with_server(() => {
    ann = sign_up("ann")
    (_, big1) = with_big1(ann)
    paths = ["/machines/{big1.id}", "/decisions?machine={big1.id}"]
    before = paths.map(path => ann.get(path).body)

    clones = List.filled_by(3, _ => enrolled(enroll_like(ann, "clone", big1.id)))
    withdraw_first(ann, clones[0])
    expect put_labels(ann, clones[0], "site=nyc").status() == 204
    clones[1].check_in([("app", "workers=16")])
    expect decide(ann, "adopt", clones[1], "16", "8", "workers", "app").status() == 201
    expect ann.delete("/machines/{clones[2].id}").status() == 204
    expect paths.map(path => ann.get(path).body) == before
  })
}

test "a clone doesn't get the decisions that are made after it's enrolled" with scenarios {
  with_server(() => {
    ann = sign_up("ann")
    (web, big1) = with_big1(ann)
    check_in_together(web + [big1], i => {
      (workers, port) = if i < 5 { (8, 22) } else { (32, 2222) }
      [("app", "workers={workers}"), ("ssh", "port={port}")]
    })

    big2 = enrolled(enroll_like(ann, "big2", big1.id))
    expect decide(ann, "accept", big1, "2222", "22", "port", "ssh").status() == 201
    expect decisions_of(ann, big1).size == 2
    expect decisions_of(ann, big2) == ["app workers accept 32 8 unknown"]
  })
}

test "a clone doesn't revive a lapsed acceptance" with scenarios {
  with_server(() => {
    ann = sign_up("ann")
    odd = surveyed(ann, "web", ["root=no", "root=no", "root=no", "root=yes"])[3]
    expect decide(ann, "accept", odd, "yes", "no", "root").status() == 201
    odd.check_in([("sshd", "root=no")])
    clone = enrolled(enroll_like(ann, "web4", odd.id))
    expect decisions_of(ann, clone) == []
    clone.check_in([("sshd", "root=yes")])
    expect findings(ann) == ["web4 root=yes, not no: 4/0/0/0"]
    expect decisions_of(ann, odd) == ["sshd root accept yes no lapsed"]

    // One whose status is unknown is copied, and the copy stays when it lapses again.
    expect odd.client.put("/agent/summary", `{"sections":{"sshd":null}}`).status() == 204
    later = enrolled(enroll_like(ann, "web5", odd.id))
    odd.check_in([("sshd", "root=no")])
    expect decisions_of(ann, later) == ["sshd root accept yes no unknown"]
  })
}

// This is rule 1 in NOTES.md.
test "a clone isn't corrected until the owner adopts its own finding" with scenarios {
  with_server(() => {
    ann = sign_up("ann")
    web = surveyed(ann, "web", ["a=2 b=2 c=2", "a=1 b=1", "a=1 b=1", "a=1 b=1"])
    expect decide(ann, "accept", web[0], "2", "1").status() == 201
    expect decide(ann, "adopt", web[0], "2", "1", key: "b").status() == 201
    expect decide(ann, "accept", web[0], "2", none, key: "c").status() == 201

    clone = enrolled(enroll_like(ann, "clone", web[0].id))
    clone.check_in([("sshd", "a=2 b=2 c=2")])
    expect decisions_of(ann, clone)
      == ["sshd a accept 2 1 accepted", "sshd c accept 2 null accepted"]
    expect clone.corrections() == [] and web[0].corrections() == ["b: 2 to 1"]
    expect findings(ann) == ["clone b=2, not 1: 3/1/0/0"]

    expect decide(ann, "adopt", clone, "2", "1", key: "b").status() == 201
    expect clone.corrections() == ["b: 2 to 1"]
  })
}

test "a bad `like` enrolls nothing" with scenarios {
  with_server(() => {
    (ann, bo) = (sign_up("ann"), sign_up("bo"))
    (web, big1) = with_big1(ann)
    expect ann.delete("/machines/{web[4].id}").status() == 204
    before = (stored_rows("machines"), stored_rows("decisions"))

    unknown: List<Text> = ["nope", "", "machine-", "m".repeat(60_000), web[4].id]
    for id in unknown {
      expect enroll_like(ann, "big2", id).status() == 404
      expect enroll_like(ann, "big2", id, "site=nyc").status() == 404
    }

    refusal = enroll_like(bo, "big2", big1.id)
    expect refusal.status() == 404 and refusal.body == enroll_like(bo, "big2", "nope").body
    expect enroll_like(big1.client, "big2", big1.id).status() == 401
    expect enroll_like(ann, "big2", big1.id, "site=a,b").status() == 400
    for like in ["null", "7", `["nope"]`] {
      expect ann.post("/machines", "\{\"name\":\"big2\",\"like\":{like}}").status() == 400
    }

    null_labels = "\{\"name\":\"big2\",\"like\":\"{big1.id}\",\"labels\":null}"
    expect ann.post("/machines", null_labels).status() == 400
    expect (stored_rows("machines"), stored_rows("decisions")) == before
  })
}

test "clones that are enrolled as the original is removed get all of its decisions, or 404"
    with scenarios {
  with_server(() => {
    ann = sign_up("ann")
    odd = twice_accepted(ann)
    replies = simulate(only: [], () => tasks.map_index(3, i => {
      if i == 1 { ann.delete("/machines/{odd.id}") } else { enroll_like(ann, "clone", odd.id) }
    }))

    expect replies[1].status() == 204
    clones = [replies[0], replies[2]].filter(reply => reply.status() != 404).map(enrolled)
    for clone in clones {
      expect labels_of(ann, clone) == `{"site":"ams"}` and decisions_of(ann, clone).size == 2
    }

    expect stored_rows("machines").size == 2 + clones.size
    expect stored_rows("decisions").size == 2 * clones.size
  })
}

test "whatever fails, a clone is saved with all of its decisions or not at all" with scenarios {
  with_server(() => {
    ann = sign_up("ann")
    odd = twice_accepted(ann)
    reply = simulate(() => enroll_like(ann.with_header("idempotency-key", "k"), "clone", odd.id))
    clones = ann.get("/machines").int_at("items.size") - 3
    expect clones <= 1 and ann.get("/decisions").int_at("items.size") == 2 + 2 * clones
    if reply.end is :status(201) { expect clones == 1 }
  })
}

test "a clone that's refused by a full disk leaves nothing behind" with scenarios {
  with_server(() => {
    ann = sign_up("ann")
    odd = twice_accepted(ann)
    before = (ann.get("/machines").body, ann.get("/decisions").body)
    set_disk_fault(:full)
    expect enroll_like(ann, "clone", odd.id).status() == 507
    set_disk_fault(:ok)
    expect (ann.get("/machines").body, ann.get("/decisions").body) == before
  })
}

// ## Against a plain model

test "the server agrees with a plain model" (rules: model.Rules?, actions: history.Actions)
    with scenarios {
  set_time_limit(5m)
  with_server(() => history.play(rules, actions, history.with_odd_values))
}

test "the server agrees with a plain model where machines start with own keys" (
  rules: model.Rules?,
  actions: history.Actions,
) with scenarios {
  set_time_limit(5m)
  with_server(() => history.play(rules, actions, history.with_own_keys))
}

// ## Access

test "an agent can't act as an owner, nor an owner as an agent" with scenarios {
  with_server(() => {
    ann = sign_up("ann")
    web = enroll(ann, "web1")
    expect web.client.get("/machines").status() == 401
    expect web.client.post("/machines", named("web2")).status() == 401
    expect web.client.get("/peer-rules").status() == 401
    expect web.client.put("/peer-rules", net_by_site).status() == 401
    expect ann.put("/agent/summary", empty_summary).status() == 401
  })
}

fn set_up_customer(name: Str) -> Customer {
  (owner, spare) = (sign_up(name), log_in(name))
  sections =
    List.filled_by(5, i => "a={name}-{max(i, 2)} {name}-host={i} {name}-uuid={i} b={i / 4}")

  // The request search replays runs of these requests. If all five are enrolled first, as by
  // `surveyed`, it doesn't get as far as saving a decision.
  agents = summarized(owner, "{name}-web", sections)
  for i, it in agents { it.answer([("sshd", sections[i])]) }
  agent = agents[4]
  expect put_labels(owner, agent, "site={name}-site").status() == 204
  set_rules(owner, "\{\"default\":null,\"sections\":\{\"cron\":[\"{name}-rack\"]}}")
  _ = decide(owner, "adopt", agent, "{name}-4", "{name}-2")
  accepted = decide(owner, "accept", agent, "1", "0", key: "b").text_at("id")
  expect enroll_like(owner, "{name}-clone", agent.id).status() == 201
  expect owner.delete("/decisions/{accepted}").status() == 204

  // The request search can only save these two by replaying them, so each is left undone. Their
  // values don't have the name, which a replay may swap without changing the digest.
  withdrawn = decide(owner, "adopt", agent, "1", "0", key: "b").text_at("id")
  expect owner.delete("/decisions/{withdrawn}").status() == 204
  waiting = enroll(owner, "{name}-cron")
  _ = waiting.summarize("{name}-web", [("cron", "job=backup")])
  expect waiting.send("cron", "job=backup").status() == 204
  _ = waiting.summarize("{name}-web", [])
  _ = waiting.summarize("{name}-web", [("cron", "job=backup")])

  for path in ["/findings", "/unique-settings", "/machines", "/decisions"] {
    _ = owner.get("{path}?limit=1&from={owner.get("{path}?limit=1").text_at("next")}")
  }

  Customer {
    people: [owner, agent.client, waiting.client],
    leavers: [(spare, spare.new_request("POST", "/logout", ""))],
  }
}

test "each route keeps customers apart" with scenarios {
  set_time_limit(5m)
  access_test.run(with_server, set_up_customer)
}

// This sends thousands of generated requests, and fails if one breaks a rule in state.stet, causes
// a panic or gets a 500.
test "no sequence of requests breaks a rule" (seed: request_search.Seed) with scenarios {
  request_search.run(with_server, seed, set_up_customer)
}

// This runs in two worlds, and Ann acts in only one. Then Bo and a guest try every route, and the
// test fails if they're sent anything different.
test "nobody else can tell that Ann has a machine" with scenarios {
  two_worlds.run(with_server, worlds => {
    (ann, bo) = (set_up_customer("ann").people[0], set_up_customer("bo").people[0])
    _ = worlds.secretly(
      owner: ann,
      outsiders: [bo, anonymous()],
      () => ann.post("/machines", named("web1")),
    )
  })
}

// Both fleets have the same packages and digests, and are both waiting for the details of "a=3".
fn twin_fleet(owner: TestClient) -> List<Agent> {
  web = surveyed(owner, "web", ["a=2", "a=2", "a=1", "a=1", "a=1", "a=1"])
  web + summarized(owner, "web", ["a=3"])
}

type Secret =
  | details
  | summary
  | packages
  | labels
  | rules
  | adoption
  | withdrawal
  | removal
  | clone

test "no other owner or agent can tell what happens in Ann's fleet, even with the same digests"
    with scenarios {
  set_time_limit(5m)
  secret = each(Secret.all)
  two_worlds.run(with_server, worlds => {
    (ann, bo) = (sign_up("ann"), sign_up("bo"))
    (anns, bos) = (twin_fleet(ann), twin_fleet(bo))
    earlier = decide(ann, "adopt", anns[1], "2", "1").text_at("id")
    _ = worlds.secretly(owner: ann, outsiders: [bo, bos[6].client], () => match secret {
      :details => anns[6].send("sshd", "a=3")
      :summary => {
        _ = anns[0].summarize("web", [("sshd", "a=1")])
        anns[1].summarize("web", [("sshd", "a=1")])  // This deletes Ann's details of "a=2".
      }
      :packages => anns[6].summarize("db", [("sshd", "a=3")])
      :labels => put_labels(ann, anns[6], "site=ams")
      :rules => ann.put("/peer-rules", `{"default":["site"],"sections":{"sshd":[]}}`)
      :adoption => decide(ann, "adopt", anns[0], "2", "1")
      :withdrawal => ann.delete("/decisions/{earlier}")
      :removal => ann.delete("/machines/{anns[6].id}")
      :clone => {
        _ = decide(ann, "accept", anns[0], "2", "1")
        enroll_like(ann, "clone", anns[0].id)
      }
    })

    expect bos.all(agent => agent.corrections() == [])

    // These writes only work if several inputs agree, so the outsiders wouldn't make them up.
    expect bos[6].asked_for() == ["sshd"]
    expect decide(bo, "adopt", anns[0], "2", "1").status() == 404
    expect decide(bo, "adopt", bos[0], "2", "1").status() == 201
    expect bos[6].send("sshd", "a=3").status() == 204
    expect enroll_like(bo, "clone", anns[6].id).status() == 404
    expect put_labels(bo, anns[6], "site=ams").status() == 404
    expect put_labels(bos[6].client, anns[6], "site=ams").status() == 401
    expect put_labels(bo, bos[6], "site=ams").status() == 204
    set_rules(bo, net_by_site)

    // Bo's details are deleted when his last machine drops them, whatever Ann's have.
    _ = bos[6].summarize("web", [("sshd", "a=1")])
    _ = bos[6].summarize("web", [("sshd", "a=3")])
    expect bos[6].asked_for() == ["sshd"]
  })
}

test "an agent can't tell what its peers' values are, or what was decided about them"
    with scenarios {
  set_time_limit(5m)
  two_worlds.run(with_server, worlds => {
    ann = sign_up("ann")
    web = surveyed(ann, "web", ["a=odd", "a=odd", "a=1", "a=1", "a=1"])
    _ = worlds.secretly_either(
      owner: ann,
      outsiders: [web[0].client],
      () => outvote(ann, web, "apple", "adopt"),
      () => outvote(ann, web, "cherry", "accept"),
    )

    // A guess at the peers' settings is refused in the same way, whether it's right or wrong.
    expect web[0].send("sshd", "a=apple").status() == 409
    expect web[0].send("sshd", "a=odd").status() == 204
    _ = web[0].summarize("web", [("sshd", "a=odder")])
    expect web[0].asked_for() == ["sshd"]
    expect web[0].send("sshd", "a=odder").status() == 204
    expect web[0].client.put("/peer-rules", net_by_site).status() == 401
  })
}

// Gives web2 to web4 a new value, and decides about web1, which doesn't have it.
fn outvote(owner: TestClient, web: [Agent], value: Str, choice: Str) -> Reply {
  for agent in web[2..] { agent.check_in([("sshd", "a={value}")]) }
  decide(owner, choice, web[1], "odd", value)
}

// This is the limit that NOTES.md gives for rule 5.
test "an agent that reports a guess at a peer's whole section isn't asked for it" with scenarios {
  with_server(() => {
    web = surveyed(sign_up("ann"), "web", ["a=2", "a=1", "a=1", "a=3"])
    for (guess, is_asked) in [("a=3", false), ("a=4", true)] {
      _ = web[0].summarize("web", [("sshd", guess)])
      expect web[0].asked_for().has("sshd") == is_asked
    }
  })
}
