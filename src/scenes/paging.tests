// Reading each list in pages.
import codec
import json
import server/scenarios { TestClient }
import ../main { with_server }
import ../testing/as_owner { decide, enroll, set_rules, sign_up, withdraw_first }
import ../testing/fleets { summarized, surveyed, twice_accepted }
import ../testing/replies { rows }

const paged_lists = ["/machines", "/decisions", "/findings", "/unique-settings"]

// A list's items as JSON, read in pages of one.
fn one_at_a_time(owner: TestClient, prefix: Str) -> Text {
  var items = List<Text>(), from = ""
  loop {
    page = owner.get("{prefix}limit=1&from={from}")
    expect page.int_at("items.size") == 1 and not items.has(page.json_at("items.0"))
    items.push(page.json_at("items.0"))
    if page.json_at("next") == "null" { return "[{items.join(",")}]" }
    from = page.text_at("next")
  }
}

test "the pages of a list have each item once" with scenarios {
  with_server(() => {
    ann = sign_up("ann")
    _ = surveyed(
      ann,
      "web",
      List.filled_by(7, i => "x/1={i} x&2={i} a={i / 5} b={i / 6} c={i / 4}"),
    )
    for (path, size) in [("/findings", 6), ("/unique-settings", 2)] {
      whole = ann.get(path)
      expect whole.int_at("items.size") == size
      expect one_at_a_time(ann, "{path}?") == whole.json_at("items")
      expect ann.get("{path}?from=!").status() == 400
    }
  })
}

test "deciding about a page's findings doesn't make the next page skip any" with scenarios {
  with_server(() => {
    ann = sign_up("ann")
    odd = surveyed(ann, "web", [1, 1, 2].map(n => "a={n} b={n} c={n} d={n}"), "ssh")[2]
    first = ann.get("/findings?limit=2")
    expect rows(first, `{key}`) == ["a", "b"]
    for key in ["a", "b"] {
      expect decide(ann, "accept", odd, "2", "1", key, "ssh").status() == 201
    }

    second = ann.get("/findings?limit=2&from={first.text_at("next")}")
    expect rows(second, `{key}`) == ["c", "d"] and second.json_at("next") == "null"
  })
}

test "every list takes a `limit` of 1 to 200" with scenarios {
  with_server(() => {
    ann = sign_up("ann")
    for path in paged_lists {
      expect [0, 1, 200, 201].map(limit => ann.get("{path}?limit={limit}").status())
        == [400, 200, 200, 400]
    }
  })
}

// A client may be holding one while the server is upgraded.
test "each list's `next` is written as earlier builds wrote it" with scenarios {
  with_server(() => {
    ann = sign_up("ann")
    set_rules(ann, `{"default":[],"sections":{}}`)
    sections = List.filled_by(6, i => "x={i} y={i} a={i / 5} b={i / 5} c={i / 5} d={i / 5}")
    web = surveyed(ann, "web", sections) + summarized(ann, "web", ["a=1", "a=2"])
    _ = enroll(ann, "silent")
    for key in ["a", "b"] {
      expect decide(ann, "accept", web[5], "1", "0", key).status() == 201
    }

    places = [
      `{"machine":"FIRST"}`,
      `{"machine":"ODD","section":"sshd","key":"a"}`,
      `{"share":-0.625,"agreeing":-5,"section":"sshd","key":"c","group":"all","machine":"ODD"}`,
      `{"section":"sshd","key":"x"}`,
    ]

    for i, path in paged_lists {
      place = places[i].replace("FIRST", web[0].id).replace("ODD", web[5].id)
      expect ann.get("{path}?limit=1").text_at("next") == codec.base64_url(place)
    }
  })
}

test "a mangled `from` doesn't start the list again" with scenarios {
  with_server(() => {
    ann = sign_up("ann")
    odd = twice_accepted(ann)
    for path in ["/machines", "/decisions"] {
      for from in ["zzz", "!"] { expect ann.get("{path}?from={from}").status() == 400 }
      expect ann.get("{path}?from=").body == ann.get(path).body
    }

    // A real one outlasts the item that it's from.
    later_decisions = "/decisions?from={ann.get("/decisions?limit=1").text_at("next")}"
    later_machines = "/machines?from={ann.get("/machines?limit=1").text_at("next")}"
    withdraw_first(ann, odd)
    expect rows(ann.get(later_decisions), `{key}`) == ["b"]
    expect ann.delete("/machines/{odd.id}").status() == 204
    expect rows(ann.get(later_machines), `{name}`) == ["web1", "web2"]
    expect ann.get(later_decisions).body == `{"items":[],"next":null}`
  })
}

test "each list goes on from its own `next`, and refuses any other `from`" (junk: Text)
    with scenarios {
  with_server(() => {
    ann = sign_up("ann")
    web = surveyed(
      ann,
      "web",
      List.filled_by(5, i => "x={i} y={i} a/&é={i / 3} b={i / 3} c={i / 3}"),
    )
    for agent in web[3..] {
      for key in ["a/&é", "b"] {
        expect decide(ann, "accept", agent, "1", "0", key).status() == 201
      }
    }

    cursors = paged_lists.map(path => ann.get("{path}?limit=1").text_at("next"))
    for i, path in paged_lists {
      expect one_at_a_time(ann, "{path}?") == ann.get(path).json_at("items")
      own = cursors[i]
      mangled: List<Text> = [junk, own + junk, junk + own, own[..junk.size % own.size], own[1..]]
      for from in (cursors + mangled).filter(it => it != "" and it != own) {
        expect ann.get("{path}?from={from.percent_encode()}").status() == 400
      }
    }

    // One machine's decisions are a list of their own.
    for (own, other) in [(web[3], web[4]), (web[4], web[3])] {
      path = "/decisions?machine={own.id}"
      expect one_at_a_time(ann, "{path}&") == ann.get(path).json_at("items")
      from = ann.get("/decisions?machine={other.id}&limit=1").text_at("next")
      expect ann.get("{path}&from={from}").status() == 400
    }
  })
}

test "a made-up place is only a place, whatever its key is like" with scenarios {
  with_server(() => {
    ann = sign_up("ann")
    _ = twice_accepted(ann)
    cases: List<(Text, Bool)> = [
      ("", true),
      ("\0", true),
      ("z\0z", false),
      ("z".repeat(7_000), false),
    ]
    for (text, is_first) in cases {
      machine = json.object().put("machine", text)
      decision = json.object().put("machine", text).put("section", text).put("key", text)
      for (path, place) in [("/machines", machine.finish()), ("/decisions", decision.finish())] {
        expect ann.get("{path}?from={codec.base64_url(place)}").json_at("items")
          == if is_first { ann.get(path).json_at("items") } else { "[]" }
      }
    }
  })
}
