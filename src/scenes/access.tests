// What other owners, agents and strangers can do or learn.
import server/access_test { Customer }
import server/request_search
import server/scenarios { Reply, TestClient, anonymous }
import server/two_worlds
import ../main { with_server }
import ../testing/as_agent { Agent, empty_summary }
import ../testing/as_owner {
  decide, enroll, enroll_like, log_in, named, net_by_site, put_labels, set_rules, sign_up,
}
import ../testing/fleets { summarized, surveyed }

test "an agent can't act as an owner, nor an owner as an agent" with scenarios {
  with_server(() => {
    ann = sign_up("ann")
    web = enroll(ann, "web1")
    expect web.client.get("/machines").status() == 401
    expect web.client.post("/machines", named("web2")).status() == 401
    expect web.client.get("/peer-rules").status() == 401
    expect web.client.put("/peer-rules", net_by_site).status() == 401
    expect ann.put("/agent/summary", empty_summary).status() == 401
  })
}

fn set_up_customer(name: Str) -> Customer {
  (owner, spare) = (sign_up(name), log_in(name))
  sections =
    List.filled_by(5, i => "a={name}-{max(i, 2)} {name}-host={i} {name}-uuid={i} b={i / 4}")

  // The request search replays runs of these requests. If all five are enrolled first, as by
  // `surveyed`, it doesn't get as far as saving a decision.
  agents = summarized(owner, "{name}-web", sections)
  for i, it in agents { it.answer([("sshd", sections[i])]) }
  agent = agents[4]
  expect put_labels(owner, agent, "site={name}-site").status() == 204
  set_rules(owner, "\{\"default\":null,\"sections\":\{\"cron\":[\"{name}-rack\"]}}")
  _ = decide(owner, "adopt", agent, "{name}-4", "{name}-2")
  accepted = decide(owner, "accept", agent, "1", "0", key: "b").text_at("id")
  expect enroll_like(owner, "{name}-clone", agent.id).status() == 201
  expect owner.delete("/decisions/{accepted}").status() == 204

  // The request search can only save these two by replaying them, so each is left undone. Their
  // values don't have the name, which a replay may swap without changing the digest.
  withdrawn = decide(owner, "adopt", agent, "1", "0", key: "b").text_at("id")
  expect owner.delete("/decisions/{withdrawn}").status() == 204
  waiting = enroll(owner, "{name}-cron")
  _ = waiting.summarize("{name}-web", [("cron", "job=backup")])
  expect waiting.send("cron", "job=backup").status() == 204
  _ = waiting.summarize("{name}-web", [])
  _ = waiting.summarize("{name}-web", [("cron", "job=backup")])

  for path in ["/findings", "/unique-settings", "/machines", "/decisions"] {
    _ = owner.get("{path}?limit=1&from={owner.get("{path}?limit=1").text_at("next")}")
  }

  Customer {
    people: [owner, agent.client, waiting.client],
    leavers: [(spare, spare.new_request("POST", "/logout", ""))],
  }
}

test "each route keeps customers apart" with scenarios {
  set_time_limit(5m)
  access_test.run(with_server, set_up_customer)
}

// This sends thousands of generated requests, and fails if one breaks a rule in state.stet, causes
// a panic or gets a 500.
test "no sequence of requests breaks a rule" (seed: request_search.Seed) with scenarios {
  request_search.run(with_server, seed, set_up_customer)
}

// This runs in two worlds, and Ann acts in only one. Then Bo and a guest try every route, and the
// test fails if they're sent anything different.
test "nobody else can tell that Ann has a machine" with scenarios {
  two_worlds.run(with_server, worlds => {
    (ann, bo) = (set_up_customer("ann").people[0], set_up_customer("bo").people[0])
    _ = worlds.secretly(
      owner: ann,
      outsiders: [bo, anonymous()],
      () => ann.post("/machines", named("web1")),
    )
  })
}

// Both fleets have the same packages and digests, and are both waiting for the details of "a=3".
fn twin_fleet(owner: TestClient) -> List<Agent> {
  web = surveyed(owner, "web", ["a=2", "a=2", "a=1", "a=1", "a=1", "a=1"])
  web + summarized(owner, "web", ["a=3"])
}

type Secret =
  | details
  | summary
  | packages
  | labels
  | rules
  | adoption
  | withdrawal
  | removal
  | clone

test "no other owner or agent can tell what happens in Ann's fleet, even with the same digests"
    with scenarios {
  set_time_limit(5m)
  secret = each(Secret.all)
  two_worlds.run(with_server, worlds => {
    (ann, bo) = (sign_up("ann"), sign_up("bo"))
    (anns, bos) = (twin_fleet(ann), twin_fleet(bo))
    earlier = decide(ann, "adopt", anns[1], "2", "1").text_at("id")
    _ = worlds.secretly(owner: ann, outsiders: [bo, bos[6].client], () => match secret {
      :details => anns[6].send("sshd", "a=3")
      :summary => {
        _ = anns[0].summarize("web", [("sshd", "a=1")])
        anns[1].summarize("web", [("sshd", "a=1")])  // This deletes Ann's details of "a=2".
      }
      :packages => anns[6].summarize("db", [("sshd", "a=3")])
      :labels => put_labels(ann, anns[6], "site=ams")
      :rules => ann.put("/peer-rules", `{"default":["site"],"sections":{"sshd":[]}}`)
      :adoption => decide(ann, "adopt", anns[0], "2", "1")
      :withdrawal => ann.delete("/decisions/{earlier}")
      :removal => ann.delete("/machines/{anns[6].id}")
      :clone => {
        _ = decide(ann, "accept", anns[0], "2", "1")
        enroll_like(ann, "clone", anns[0].id)
      }
    })

    expect bos.all(agent => agent.corrections() == [])

    // These writes only work if several inputs agree, so the outsiders wouldn't make them up.
    expect bos[6].asked_for() == ["sshd"]
    expect decide(bo, "adopt", anns[0], "2", "1").status() == 404
    expect decide(bo, "adopt", bos[0], "2", "1").status() == 201
    expect bos[6].send("sshd", "a=3").status() == 204
    expect enroll_like(bo, "clone", anns[6].id).status() == 404
    expect put_labels(bo, anns[6], "site=ams").status() == 404
    expect put_labels(bos[6].client, anns[6], "site=ams").status() == 401
    expect put_labels(bo, bos[6], "site=ams").status() == 204
    set_rules(bo, net_by_site)

    // Bo's details are deleted when his last machine drops them, whatever Ann's have.
    _ = bos[6].summarize("web", [("sshd", "a=1")])
    _ = bos[6].summarize("web", [("sshd", "a=3")])
    expect bos[6].asked_for() == ["sshd"]
  })
}

test "an agent can't tell what its peers' values are, or what was decided about them"
    with scenarios {
  set_time_limit(5m)
  two_worlds.run(with_server, worlds => {
    ann = sign_up("ann")
    web = surveyed(ann, "web", ["a=odd", "a=odd", "a=1", "a=1", "a=1"])
    _ = worlds.secretly_either(
      owner: ann,
      outsiders: [web[0].client],
      () => outvote(ann, web, "apple", "adopt"),
      () => outvote(ann, web, "cherry", "accept"),
    )

    // A guess at the peers' settings is refused in the same way, whether it's right or wrong.
    expect web[0].send("sshd", "a=apple").status() == 409
    expect web[0].send("sshd", "a=odd").status() == 204
    _ = web[0].summarize("web", [("sshd", "a=odder")])
    expect web[0].asked_for() == ["sshd"]
    expect web[0].send("sshd", "a=odder").status() == 204
    expect web[0].client.put("/peer-rules", net_by_site).status() == 401
  })
}

// Gives web2 to web4 a new value, and decides about web1, which doesn't have it.
fn outvote(owner: TestClient, web: [Agent], value: Str, choice: Str) -> Reply {
  for agent in web[2..] { agent.check_in([("sshd", "a={value}")]) }
  decide(owner, choice, web[1], "odd", value)
}

// This is the limit that NOTES.md gives for rule 5.
test "an agent that reports a guess at a peer's whole section isn't asked for it" with scenarios {
  with_server(() => {
    web = surveyed(sign_up("ann"), "web", ["a=2", "a=1", "a=1", "a=3"])
    for (guess, is_asked) in [("a=3", false), ("a=4", true)] {
      _ = web[0].summarize("web", [("sshd", guess)])
      expect web[0].asked_for().has("sshd") == is_asked
    }
  })
}
