// Enrolling a machine like another.
import tasks
import time
import server/scenarios { TestClient, kill, set_disk_fault, start, stored_rows, wait }
import ../main { with_server }
import ../testing/as_agent { Agent, check_in_together, empty_summary }
import ../testing/as_owner {
  decide, decisions_of, enroll, enroll_like, enrolled, findings, first_decision, labels_of,
  put_labels, sign_up, withdraw_first,
}
import ../testing/fleets { surveyed, twice_accepted }

const web_at_ams = `{"role":"web","site":"ams"}`

// Returns web1 to web5, which have 8 workers, and big1, whose 32 are accepted.
fn with_big1(owner: TestClient) -> (List<Agent>, Agent) {
  web = List.filled_by(5, i => enroll(owner, "web{i + 1}", "role=web site=ams"))
  big1 = enroll(owner, "big1", "role=web site=ams")
  check_in_together(web + [big1], i => [("app", if i < 5 { "workers=8" } else { "workers=32" })])
  expect decide(owner, "accept", big1, "32", "8", "workers", "app").status() == 201
  (web, big1)
}

test "a clone has the original's labels unless it's given its own, and nothing that was reported"
    with scenarios {
  with_server(() => {
    ann = sign_up("ann")
    (_, big1) = with_big1(ann)
    (original, groups) = (ann.get("/machines/{big1.id}").body, ann.get("/groups").body)
    cases: List<(Text?, Text)> = [(none, web_at_ams), ("site=nyc", `{"site":"nyc"}`), ("", "\{}")]
    for (sent, labels) in cases {
      reply = enroll_like(ann, "big2", big1.id, sent)
      expect reply.status() == 201 and reply.json_at("labels") == labels
      expect reply.json_at("reported_at") == "null" and reply.json_at("sections") == "[]"
      big2 = enrolled(reply)
      expect labels_of(ann, big2) == labels and ann.get("/groups").body == groups

      // Its key speaks for it alone.
      expect big2.client.put("/agent/summary", empty_summary).status() == 204
      expect ann.get("/machines/{big2.id}").json_at("reported_at") != "null"
      expect ann.get("/machines/{big1.id}").body == original
    }

    big1.check_in([("app", "workers=32")])
  })
}

test "a clone has its own copy of an acceptance, whose status goes by its own reports"
    with scenarios {
  with_server(() => {
    ann = sign_up("ann")
    (web, big1) = with_big1(ann)
    original = ann.get("/decisions?machine={big1.id}")
    wait(1h)
    began = Clock.now()
    big2 = enrolled(enroll_like(ann, "big2", big1.id))
    expect decisions_of(ann, big2) == ["app workers accept 32 8 unknown"]
    expect first_decision(ann, big2, "id") != original.text_at("items.0.id")
    decided_at = time.parse(first_decision(ann, big2, "decided_at")) else panic("it's a time")
    expect began.ms() <= decided_at.ms() <= Clock.now().ms()

    big2.check_in([("app", "workers=32")])
    expect findings(ann) == [] and decisions_of(ann, big2) == ["app workers accept 32 8 accepted"]
    big2.check_in([("app", "workers=16")])
    expect decisions_of(ann, big2) == ["app workers accept 32 8 lapsed"]
    expect findings(ann) == ["big2 workers=16, not 8: 5/1/0/0"]
    expect ann.get("/decisions?machine={big1.id}").body == original.body
    expect original.text_at("items.0.status") == "accepted"

    // Its own labels make no difference, and big2's copy has lapsed.
    for labels in ["site=nyc", ""] {
      clone = enrolled(enroll_like(ann, "big3", big1.id, labels))
      expect decisions_of(ann, clone) == ["app workers accept 32 8 unknown"]
      expect decisions_of(ann, enrolled(enroll_like(ann, "big4", big2.id, labels))) == []
    }

    web6 = enrolled(enroll_like(ann, "web6", web[0].id))
    expect labels_of(ann, web6) == web_at_ams and decisions_of(ann, web6) == []
  })
}

test "a clone keeps its labels and decisions, whatever becomes of the original" with scenarios {
  with_server(() => {
    ann = sign_up("ann")
    (_, big1) = with_big1(ann)
    big2 = enrolled(enroll_like(ann, "big2", big1.id))
    big2.check_in([("app", "workers=32")])
    withdraw_first(ann, big1)
    expect findings(ann) == ["big1 workers=32, not 8: 5/1/0/0"]
    expect decisions_of(ann, big2) == ["app workers accept 32 8 accepted"]

    expect put_labels(ann, big1, "").status() == 204
    expect ann.delete("/machines/{big1.id}").status() == 204
    kill()
    start([])
    big3 = enrolled(enroll_like(ann, "big3", big2.id))
    expect labels_of(ann, big2) == web_at_ams and labels_of(ann, big3) == web_at_ams
    expect decisions_of(ann, big2) == ["app workers accept 32 8 accepted"]
    expect decisions_of(ann, big3) == ["app workers accept 32 8 unknown"]
  })
}

test "the original keeps its labels and decisions, whatever becomes of a clone" with scenarios {
  with_server(() => {
    ann = sign_up("ann")
    (_, big1) = with_big1(ann)
    paths = ["/machines/{big1.id}", "/decisions?machine={big1.id}"]
    before = paths.map(path => ann.get(path).body)

    clones = List.filled_by(3, _ => enrolled(enroll_like(ann, "clone", big1.id)))
    withdraw_first(ann, clones[0])
    expect put_labels(ann, clones[0], "site=nyc").status() == 204
    clones[1].check_in([("app", "workers=16")])
    expect decide(ann, "adopt", clones[1], "16", "8", "workers", "app").status() == 201
    expect ann.delete("/machines/{clones[2].id}").status() == 204
    expect paths.map(path => ann.get(path).body) == before
  })
}

test "a clone doesn't get the decisions that are made after it's enrolled" with scenarios {
  with_server(() => {
    ann = sign_up("ann")
    (web, big1) = with_big1(ann)
    check_in_together(web + [big1], i => {
      (workers, port) = if i < 5 { (8, 22) } else { (32, 2222) }
      [("app", "workers={workers}"), ("ssh", "port={port}")]
    })

    big2 = enrolled(enroll_like(ann, "big2", big1.id))
    expect decide(ann, "accept", big1, "2222", "22", "port", "ssh").status() == 201
    expect decisions_of(ann, big1).size == 2
    expect decisions_of(ann, big2) == ["app workers accept 32 8 unknown"]
  })
}

test "a clone doesn't revive a lapsed acceptance" with scenarios {
  with_server(() => {
    ann = sign_up("ann")
    odd = surveyed(ann, "web", ["root=no", "root=no", "root=no", "root=yes"])[3]
    expect decide(ann, "accept", odd, "yes", "no", "root").status() == 201
    odd.check_in([("sshd", "root=no")])
    clone = enrolled(enroll_like(ann, "web4", odd.id))
    expect decisions_of(ann, clone) == []
    clone.check_in([("sshd", "root=yes")])
    expect findings(ann) == ["web4 root=yes, not no: 4/0/0/0"]
    expect decisions_of(ann, odd) == ["sshd root accept yes no lapsed"]

    // One whose status is unknown is copied, and the copy stays when it lapses again.
    expect odd.client.put("/agent/summary", `{"sections":{"sshd":null}}`).status() == 204
    later = enrolled(enroll_like(ann, "web5", odd.id))
    odd.check_in([("sshd", "root=no")])
    expect decisions_of(ann, later) == ["sshd root accept yes no unknown"]
  })
}

// This is rule 1 in NOTES.md.
test "a clone isn't corrected until the owner adopts its own finding" with scenarios {
  with_server(() => {
    ann = sign_up("ann")
    web = surveyed(ann, "web", ["a=2 b=2 c=2", "a=1 b=1", "a=1 b=1", "a=1 b=1"])
    expect decide(ann, "accept", web[0], "2", "1").status() == 201
    expect decide(ann, "adopt", web[0], "2", "1", key: "b").status() == 201
    expect decide(ann, "accept", web[0], "2", none, key: "c").status() == 201

    clone = enrolled(enroll_like(ann, "clone", web[0].id))
    clone.check_in([("sshd", "a=2 b=2 c=2")])
    expect decisions_of(ann, clone)
      == ["sshd a accept 2 1 accepted", "sshd c accept 2 null accepted"]
    expect clone.corrections() == [] and web[0].corrections() == ["b: 2 to 1"]
    expect findings(ann) == ["clone b=2, not 1: 3/1/0/0"]

    expect decide(ann, "adopt", clone, "2", "1", key: "b").status() == 201
    expect clone.corrections() == ["b: 2 to 1"]
  })
}

test "a bad `like` enrolls nothing" with scenarios {
  with_server(() => {
    (ann, bo) = (sign_up("ann"), sign_up("bo"))
    (web, big1) = with_big1(ann)
    expect ann.delete("/machines/{web[4].id}").status() == 204
    before = (stored_rows("machines"), stored_rows("decisions"))

    unknown: List<Text> = ["nope", "", "machine-", "m".repeat(60_000), web[4].id]
    for id in unknown {
      expect enroll_like(ann, "big2", id).status() == 404
      expect enroll_like(ann, "big2", id, "site=nyc").status() == 404
    }

    refusal = enroll_like(bo, "big2", big1.id)
    expect refusal.status() == 404 and refusal.body == enroll_like(bo, "big2", "nope").body
    expect enroll_like(big1.client, "big2", big1.id).status() == 401
    expect enroll_like(ann, "big2", big1.id, "site=a,b").status() == 400
    for like in ["null", "7", `["nope"]`] {
      expect ann.post("/machines", "\{\"name\":\"big2\",\"like\":{like}}").status() == 400
    }

    null_labels = "\{\"name\":\"big2\",\"like\":\"{big1.id}\",\"labels\":null}"
    expect ann.post("/machines", null_labels).status() == 400
    expect (stored_rows("machines"), stored_rows("decisions")) == before
  })
}

test "clones that are enrolled as the original is removed get all of its decisions, or 404"
    with scenarios {
  with_server(() => {
    ann = sign_up("ann")
    odd = twice_accepted(ann)
    replies = simulate(only: [], () => tasks.map_index(3, i => {
      if i == 1 { ann.delete("/machines/{odd.id}") } else { enroll_like(ann, "clone", odd.id) }
    }))

    expect replies[1].status() == 204
    clones = [replies[0], replies[2]].filter(reply => reply.status() != 404).map(enrolled)
    for clone in clones {
      expect labels_of(ann, clone) == `{"site":"ams"}` and decisions_of(ann, clone).size == 2
    }

    expect stored_rows("machines").size == 2 + clones.size
    expect stored_rows("decisions").size == 2 * clones.size
  })
}

test "whatever fails, a clone is saved with all of its decisions or not at all" with scenarios {
  with_server(() => {
    ann = sign_up("ann")
    odd = twice_accepted(ann)
    reply = simulate(() => enroll_like(ann.with_header("idempotency-key", "k"), "clone", odd.id))
    clones = ann.get("/machines").int_at("items.size") - 3
    expect clones <= 1 and ann.get("/decisions").int_at("items.size") == 2 + 2 * clones
    if reply.end is :status(201) { expect clones == 1 }
  })
}

test "a clone that's refused by a full disk leaves nothing behind" with scenarios {
  with_server(() => {
    ann = sign_up("ann")
    odd = twice_accepted(ann)
    before = (ann.get("/machines").body, ann.get("/decisions").body)
    set_disk_fault(:full)
    expect enroll_like(ann, "clone", odd.id).status() == 507
    set_disk_fault(:ok)
    expect (ann.get("/machines").body, ann.get("/decisions").body) == before
  })
}
