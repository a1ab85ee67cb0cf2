// Accepting and adopting, and the corrections that an adoption leads to.
import json
import tasks
import server/scenarios
import ../main { with_server }
import ../testing/as_owner { decide, findings, sign_up }
import ../testing/fleets { surveyed }
import ../testing/replies { rows }

test "an accepted oddity is hidden until its value changes or the decision is withdrawn"
    with scenarios {
  with_server(() => {
    ann = sign_up("ann")
    web = surveyed(ann, "web", ["a=2", "a=1", "a=1"])
    id = decide(ann, "accept", web[0], "2", "1").text_at("id")
    expect findings(ann) == []
    expect ann.get("/decisions?machine={web[0].id}").text_at("items.0.status") == "accepted"
    expect ann.get("/decisions?machine={web[1].id}").int_at("items.size") == 0

    web[0].check_in([("sshd", "a=3")])
    expect findings(ann) == ["web0 a=3, not 1: 2/0/0/0"]
    web[0].check_in([("sshd", "a=2")])
    expect findings(ann) == []

    expect ann.delete("/decisions/{id}").status() == 204
    expect findings(ann) == ["web0 a=2, not 1: 2/0/0/0"]
    expect ann.delete("/decisions/{id}").status() == 404
  })
}

test "a decision has to be about a finding as it stands now" with scenarios {
  with_server(() => {
    ann = sign_up("ann")
    web = surveyed(ann, "web", ["a=2", "a=1", "a=1"])
    expect decide(ann, "adopt", web[1], "1", "2").status() == 409
    expect decide(ann, "adopt", web[0], "3", "1").status() == 409
    expect decide(ann, "adopt", web[0], "2", none).status() == 409
    for i in 1..3 { web[i].check_in([("sshd", "a=4")]) }
    expect decide(ann, "adopt", web[0], "2", "1").text_at("error") == "stale_finding"

    // Leaving `common` out mustn't be read as "remove the setting".
    vague = json.object().put("machine", web[0].id).put("section", "sshd").put("key", "a")
    expect ann.post("/decisions", vague.put("choice", "adopt").put("value", "2").finish()).status()
      == 400
    expect decide(ann, "adopt", web[0], "2", "4").status() == 201

    expect ann.delete("/machines/{web[0].id}").status() == 204
    expect ann.get("/decisions").int_at("items.size") == 0
  })
}

test "an empty value isn't an absent one" with scenarios {
  with_server(() => {
    ann = sign_up("ann")
    odd = surveyed(ann, "web", ["banner=", "banner=", ""], "ssh")[2]
    page = ann.get("/findings")
    expect findings(ann) == ["web2 banner=null, not : 2/0/0/0"]
    expect page.json_at("items.0.value") == "null" and page.json_at("items.0.common") == `""`

    stale = decide(ann, "adopt", odd, none, none, "banner", "ssh")
    expect stale.status() == 409 and stale.text_at("error") == "stale_finding"
    expect decide(ann, "adopt", odd, none, "", "banner", "ssh").status() == 201
    expect odd.client.get("/agent/work").json_at("corrections")
      == `[{"section":"ssh","key":"banner","current":null,"desired":""}]`

    for choice in ["adopt", "accept"] {
      again = decide(ann, choice, odd, none, "", "banner", "ssh")
      expect again.status() == 409 and again.text_at("error") == "already_decided"
    }
  })
}

test "a later decision replaces an adoption, even one about another value" with scenarios {
  with_server(() => {
    ann = sign_up("ann")
    odd = surveyed(ann, "web", ["root=no", "root=no", "root=no", "root=yes"], "ssh")[3]
    expect decide(ann, "adopt", odd, "yes", "no", "root", "ssh").status() == 201
    odd.check_in([("ssh", "root=keys")])
    expect decide(ann, "accept", odd, "keys", "no", "root", "ssh").status() == 201

    odd.check_in([("ssh", "root=yes")])
    expect odd.corrections() == [] and findings(ann) == ["web3 root=yes, not no: 3/0/0/0"]
    expect rows(ann.get("/decisions"), `{choice} {value} {status}`) == ["accept keys lapsed"]
  })
}

test "when an oddity is accepted and adopted at once, only one of those succeeds" with scenarios {
  with_server(() => {
    ann = sign_up("ann")
    web = surveyed(ann, "web", ["a=2", "a=1", "a=1"])
    choices = ["accept", "adopt"]
    statuses = simulate(
      only: [],
      () => tasks.map_index(2, i => decide(ann, choices[i], web[0], "2", "1").status()),
    )
    expect statuses.sorted() == [201, 409]
    expect ann.get("/decisions").text_at("items.0.choice") == choices[try statuses.find(201)]
  })
}

// ## Corrections

test "only an adoption leads to a correction, and only on its own machine" with scenarios {
  with_server(() => {
    ann = sign_up("ann")
    web = surveyed(ann, "web", ["a=2", "a=2", "a=2", "a=1", "a=1", "a=1", "a=1"])
    expect findings(ann).size == 3 and web.all(agent => agent.corrections() == [])
    expect decide(web[0].client, "adopt", web[0], "2", "1").status() == 401

    _ = decide(ann, "accept", web[1], "2", "1")
    id = decide(ann, "adopt", web[0], "2", "1").text_at("id")
    expect web[0].corrections() == ["a: 2 to 1"]
    expect web[1..].all(agent => agent.corrections() == [])

    _ = ann.delete("/decisions/{id}")
    expect web[0].corrections() == []
  })
}

test "a correction is sent whenever the machine is known to have the value that the owner saw"
    with scenarios {
  with_server(() => {
    ann = sign_up("ann")
    web = surveyed(ann, "web", ["a=2", "a=1", "a=1"])
    expect decide(ann, "adopt", web[0], "2", "1").text_at("status") == "pending"
    for (section, status) in [("a=1", "applied"), ("a=2 b=1", "pending"), ("a=3", "lapsed")] {
      web[0].check_in([("sshd", section)])
      expect ann.get("/decisions").text_at("items.0.status") == status
      expect web[0].corrections().size == if status == "pending" { 1 } else { 0 }
    }

    _ = web[0].summarize("web", [])
    expect web[0].corrections() == []
      and ann.get("/decisions").text_at("items.0.status") == "unknown"

    // The approval doesn't depend on the peers any more.
    for agent in web[1..] { _ = ann.delete("/machines/{agent.id}") }
    web[0].check_in([("sshd", "a=2")])
    expect web[0].corrections() == ["a: 2 to 1"]
  })
}

test "a new majority doesn't change what was approved" with scenarios {
  with_server(() => {
    ann = sign_up("ann")
    web = surveyed(ann, "web", ["a=2", "a=1", "a=1"])
    _ = decide(ann, "adopt", web[0], "2", "1")
    for agent in web[1..] { agent.check_in([("sshd", "")]) }
    expect web[0].corrections() == ["a: 2 to 1"]
    expect findings(ann) == ["web0 a=2, not null: 2/0/0/0"]
    _ = decide(ann, "adopt", web[0], "2", none)
    expect web[0].corrections() == ["a: 2 to null"]
  })
}

// This runs many times, each with a different crash, power loss or disk fault.
test "whatever fails, an acknowledged adoption or withdrawal is kept" with scenarios {
  with_server(() => {
    ann = sign_up("ann")
    web = surveyed(ann, "web", ["a=2", "a=3", "a=1", "a=1", "a=1"])
    earlier = decide(ann, "adopt", web[1], "3", "1").text_at("id")
    retrying = ann.with_header("idempotency-key", "k")
    replies = simulate(() => tasks.map_index(2, i => {
      if i == 0 {
        decide(retrying, "adopt", web[0], "2", "1")
      } else {
        ann.delete("/decisions/{earlier}")
      }
    }))

    if replies[0].end is :status(201) { expect web[0].corrections() == ["a: 2 to 1"] }
    if replies[1].end is :status(204) { expect web[1].corrections() == [] }
    expect decide(retrying, "adopt", web[0], "2", "1").status() == 201
    expect web[0].corrections() == ["a: 2 to 1"]
  })
}
