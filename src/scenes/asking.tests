// Whose agents are asked for details, and what their owner is told of that.
import server/scenarios { day, wait }
import ../main { with_server }
import ../testing/as_owner { awaited, decide, enroll, findings, log_in, sign_up }
import ../testing/fleets { summarized, surveyed }
import ../testing/replies { rows }

test "details are asked for where a group differs, and once for each version" with scenarios {
  with_server(() => {
    ann = sign_up("ann")
    alike = summarized(ann, "db", ["a=1", "a=1", "a=1"])
    too_few = summarized(ann, "mail", ["a=2", "a=3"])
    expect (alike + too_few).all(agent => agent.asked_for() == [])

    web = summarized(ann, "web", ["root=no", "root=no", "root=yes"])
    expect web.all(agent => agent.asked_for() == ["sshd"])
    expect web[0].send("sshd", "root=no").status() == 204
    expect web.map(agent => agent.asked_for().size) == [0, 0, 1]
  })
}

test "a section that wasn't reported isn't a difference" with scenarios {
  with_server(() => {
    web = summarized(sign_up("ann"), "web", ["a=1", "a=1", "a=1", "a=2"])
    _ = web[3].summarize("web", [])
    expect web.all(agent => agent.asked_for() == [])
  })
}

test "a dispute draws in the groups where three report that section, while it lasts"
    with scenarios {
  with_server(() => {
    ann = sign_up("ann")
    (alike, too_few) =
      (summarized(ann, "db", ["a=1", "a=1", "a=1"]), summarized(ann, "mail", ["a=2", "a=2", "a=2"]))
    _ = alike[0].summarize("db", [("cron", "b=1"), ("sshd", "a=1")])
    _ = too_few[2].summarize("mail", [])
    wait(day)
    _ = summarized(ann, "web", ["a=3", "a=3", "a=4"])
    expect alike.all(agent => agent.asked_for() == ["sshd"]) and awaited(ann) == 6
    expect too_few.all(agent => agent.asked_for() == [])

    // First the databases fall silent, and then, once they're back, the web servers.
    wait(6 * day)
    expect awaited(log_in("ann")) == 3
    for agent in alike { _ = agent.summarize("db", [("sshd", "a=1")]) }
    expect awaited(log_in("ann")) == 6
    wait(day)
    expect alike.all(agent => agent.asked_for() == []) and awaited(log_in("ann")) == 0
  })
}

test "the owner is told which details are still awaited" with scenarios {
  with_server(() => {
    ann = sign_up("ann")
    web = summarized(ann, "web", ["root=no", "root=no", "root=yes"])
    expect findings(ann) == [] and awaited(ann) == 3
    expect web.all(agent => ann.get("/machines/{agent.id}").json_at("awaited") == `["sshd"]`)

    expect web[0].send("sshd", "root=no").status() == 204
    expect awaited(ann) == 1 and ann.get("/findings?machine={web[0].id}").int_at("awaited") == 1
    expect rows(ann.get("/machines"), `{awaited}`) == ["[]", "[]", `["sshd"]`]

    expect web[2].send("sshd", "root=yes").status() == 204
    expect findings(ann) == ["web2 root=yes, not no: 2/0/0/0"] and awaited(ann) == 0
  })
}

test "nothing is awaited from a fleet that agrees, whatever another fleet disputes" with scenarios {
  with_server(() => {
    ann = sign_up("ann")
    web = summarized(ann, "web", ["a=1", "a=1", "a=1"]) + [enroll(ann, "web3")]
    _ = web[3].client.put("/agent/summary", `{"packages":["web"],"sections":{"sshd":null}}`)
    expect web.all(agent => agent.asked_for() == []) and awaited(ann) == 0

    bo = sign_up("bo")
    _ = summarized(bo, "web", ["a=1", "a=1", "a=2"])
    expect web.all(agent => agent.asked_for() == []) and (awaited(ann), awaited(bo)) == (0, 3)
  })
}

test "an undisputed section is only asked for if the owner has decided about that one"
    with scenarios {
  with_server(() => {
    ann = sign_up("ann")
    web = surveyed(ann, "web", ["a=2", "a=1", "a=1"])
    expect decide(ann, "accept", web[0], "2", "1").status() == 201
    for agent in web {
      _ = agent.summarize("web", [("cron", "b=1"), ("sshd", "a=3")])
    }

    expect web[0].asked_for() == ["sshd"] and web[1].asked_for() == []
  })
}
