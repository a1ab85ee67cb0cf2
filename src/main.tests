// These tests run the real server on a simulated network, disk and clock.
import server/access_test { Customer }
import server/request_search
import server/scenarios { anonymous, day, kill, start, wait }
import server/two_worlds
import ./clients { log_in, named, sign_up }

fn with_server(scene: fn()) { scenarios.run(main, scene) }

// ## Machines

test "a machine is enrolled, and survives a crash" with scenarios {
  with_server(() => {
    ann = sign_up("ann")
    expect ann.post("/machines", named("web1")).status() == 201
    expect ann.post("/machines", named("")).status() == 400
    kill()
    start([])
    listed = ann.get("/machines")
    expect listed.int_at("items.size") == 1 and listed.text_at("items.0.name") == "web1"
  })
}

// ## Access

fn set_up_customer(name: Str) -> Customer {
  (owner, spare) = (sign_up(name), log_in(name))
  Customer { people: [owner], leavers: [(spare, spare.new_request("POST", "/logout", ""))] }
}

test "each route keeps customers apart" with scenarios {
  set_time_limit(5m)
  access_test.run(with_server, set_up_customer)
}

// This sends thousands of generated requests, and fails if one breaks a rule in state.stet, causes
// a panic or gets a 500.
test "no sequence of requests breaks a rule" (seed: request_search.Seed) with scenarios {
  request_search.run(with_server, seed, set_up_customer)
}

// This runs in two worlds, and Ann acts in only one. Then Bo and a guest try every route, and the
// test fails if they're sent anything different.
test "nobody else can tell that Ann has a machine" with scenarios {
  two_worlds.run(with_server, worlds => {
    (ann, bo) = (set_up_customer("ann").people[0], set_up_customer("bo").people[0])
    _ = worlds.secretly(
      owner: ann,
      outsiders: [bo, anonymous()],
      () => ann.post("/machines", named("web1")),
    )
  })
}

test "an old session needs the password to delete the account" with scenarios {
  with_server(() => {
    ann = sign_up("ann")
    wait(day)
    expect ann.delete("/me").status() == 403
    expect ann.call("DELETE", "/me", `{"password":"ann password"}`).status() == 204
  })
}
