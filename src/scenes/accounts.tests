// Joining, with a code or without, and leaving.
import server/scenarios {
  anonymous, checkpoint, count_writes_containing, day, run_command, send_sigterm, start,
  stored_rows, wait,
}
import ../main { with_server }
import ../testing/as_owner { decide, enter, log_in, net_by_site, set_rules, sign_up }
import ../testing/fleets { summarized, surveyed }

// ## Joining

const join_code = "a-long-join-code"

fn with_closed_server(scene: fn()) {
  scenarios.run(main.main, settings: ["JOIN_CODE={join_code}"], scene)
}

test "joining and logging in take JSON, as well as the form that the other scenes send"
    with scenarios {
  with_server(() => {
    body = `{"name":"ann","password":"a long password"}`
    expect anonymous().post("/login", body).status() == 401
    for path in ["/join", "/login"] { expect anonymous().post(path, body).text_at("token") != "" }
  })
}

test "with a join code, only those who send it get an account" with scenarios {
  with_closed_server(() => {
    expect enter("/join", "ann", join_code).text_at("token") != ""
    refusal = enter("/join", "bo")
    expect refusal.status() == 403
    for code in [
      none,
      some(""),
      some("a-long-join-codE"),
      some("a-long-join-cod"),
      some("a-long-join-codes"),
    ] {
      for name in ["ann", "bo"] {
        reply = enter("/join", name, code)
        expect reply.status() == 403 and reply.body == refusal.body
      }
    }

    twice = anonymous().with_header("Join-Code", "one").with_header("Join-Code", "another")
    expect twice.post("/join", "not JSON").body == refusal.body
    expect enter("/login", "bo").status() == 401
    expect enter("/join", "ann", join_code).status() == 409

    // Nothing else needs the code.
    ann = log_in("ann")
    expect summarized(ann, "web", ["a=1", "a=1", "a=2"]).all(agent => agent.asked_for() == ["sshd"])
  })
}

test "the join code is never logged or saved" with scenarios {
  with_closed_server(() => {
    since = checkpoint()
    start([])
    retrying = anonymous().with_header("idempotency-key", "k")
    body = `{"name":"annabel","password":"a long password"}`
    expect retrying.with_header("Join-Code", join_code).post("/join", body).text_at("token") != ""
    expect retrying.post("/join", body).status() == 403
    expect enter("/join", "bo", "{join_code}!").status() == 403
    send_sigterm()
    expect since.places_reached(join_code) == [] and not since.output().contains(join_code)
    expect count_writes_containing(join_code) == 0 and count_writes_containing("annabel") > 0
  })
}

test "a join code under 16 bytes stops the server from starting" with scenarios {
  code = each("", "short", "only-15-letters")
  scenarios.run(main.main, autostart: false, () => {
    ended = run_command("JOIN_CODE={code}")
    expect ended.exit_code == 2 and ended.stdout == ""
    expect ended.stderr.contains("JOIN_CODE: has to be at least 16 bytes")
    expect code == "" or not ended.stderr.contains(code)
  })
}

test "without a join code, the header makes no difference" with scenarios {
  with_server(() => {
    expect enter("/join", "ann", "anything").text_at("token") != ""
  })
}

// ## Leaving

test "an old session needs the password to delete the account" with scenarios {
  with_server(() => {
    ann = sign_up("ann")
    wait(day)
    expect ann.delete("/me").status() == 403
    expect ann.call("DELETE", "/me", `{"password":"ann password"}`).status() == 204
  })
}

test "a removed member's whole fleet is deleted" with scenarios {
  with_server(() => {
    ann = sign_up("ann")
    web = surveyed(ann, "web", ["a=2", "a=1", "a=1"])
    expect decide(ann, "accept", web[0], "2", "1").status() == 201
    set_rules(ann, net_by_site)
    expect ann.delete("/me").status() == 204
    wait(10m)
    for name in ["machines", "placements", "details", "decisions", "peer_rules"] {
      expect stored_rows(name).is_empty()
    }
  })
}
