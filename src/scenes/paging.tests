// Reading each list in pages.
import codec
import json
import server/scenarios { TestClient }
import ../main { with_server }
import ../testing/as_owner { decide, sign_up, withdraw_first }
import ../testing/fleets { surveyed, twice_accepted }
import ../testing/replies { rows }

// A list's items as JSON, read in pages of one.
fn one_at_a_time(owner: TestClient, prefix: Str) -> Text {
  var items = List<Text>(), from = ""
  loop {
    page = owner.get("{prefix}limit=1&from={from}")
    expect page.int_at("items.size") == 1 and not items.has(page.json_at("items.0"))
    items.push(page.json_at("items.0"))
    if page.json_at("next") == "null" { return "[{items.join(",")}]" }
    from = page.text_at("next")
  }
}

test "the pages of a list have each item once" with scenarios {
  with_server(() => {
    ann = sign_up("ann")
    _ = surveyed(
      ann,
      "web",
      List.filled_by(7, i => "x/1={i} x&2={i} a={i / 5} b={i / 6} c={i / 4}"),
    )
    for (path, size) in [("/findings", 6), ("/unique-settings", 2)] {
      whole = ann.get(path)
      expect whole.int_at("items.size") == size
      expect one_at_a_time(ann, "{path}?") == whole.json_at("items")
      expect ann.get("{path}?from=!").status() == 400
    }
  })
}

test "a mangled `from` doesn't start the list again" with scenarios {
  with_server(() => {
    ann = sign_up("ann")
    odd = twice_accepted(ann)
    for path in ["/machines", "/decisions"] {
      for from in ["zzz", "!"] { expect ann.get("{path}?from={from}").status() == 400 }
      expect ann.get("{path}?from=").body == ann.get(path).body
    }

    // A real one outlasts the item that it's from.
    later_decisions = "/decisions?from={ann.get("/decisions?limit=1").text_at("next")}"
    later_machines = "/machines?from={ann.get("/machines?limit=1").text_at("next")}"
    withdraw_first(ann, odd)
    expect rows(ann.get(later_decisions), `{key}`) == ["b"]
    expect ann.delete("/machines/{odd.id}").status() == 204
    expect rows(ann.get(later_machines), `{name}`) == ["web1", "web2"]
    expect ann.get(later_decisions).body == `{"items":[],"next":null}`
  })
}

test "each list goes on from its own `next`, and refuses any other `from`" (junk: Text)
    with scenarios {
  with_server(() => {
    ann = sign_up("ann")
    web = surveyed(
      ann,
      "web",
      List.filled_by(5, i => "x={i} y={i} a/&é={i / 3} b={i / 3} c={i / 3}"),
    )
    for agent in web[3..] {
      for key in ["a/&é", "b"] {
        expect decide(ann, "accept", agent, "1", "0", key).status() == 201
      }
    }

    lists = ["/machines", "/decisions", "/findings", "/unique-settings"]
    cursors = lists.map(path => ann.get("{path}?limit=1").text_at("next"))
    for i, path in lists {
      expect one_at_a_time(ann, "{path}?") == ann.get(path).json_at("items")
      own = cursors[i]
      mangled: List<Text> = [junk, own + junk, junk + own, own[..junk.size % own.size], own[1..]]
      for from in (cursors + mangled).filter(it => it != "" and it != own) {
        expect ann.get("{path}?from={from.percent_encode()}").status() == 400
      }
    }

    // One machine's decisions are a list of their own.
    for (own, other) in [(web[3], web[4]), (web[4], web[3])] {
      path = "/decisions?machine={own.id}"
      expect one_at_a_time(ann, "{path}&") == ann.get(path).json_at("items")
      from = ann.get("/decisions?machine={other.id}&limit=1").text_at("next")
      expect ann.get("{path}&from={from}").status() == 400
    }
  })
}

test "a made-up place is only a place, whatever its key is like" with scenarios {
  with_server(() => {
    ann = sign_up("ann")
    _ = twice_accepted(ann)
    cases: List<(Text, Bool)> = [
      ("", true),
      ("\0", true),
      ("z\0z", false),
      ("z".repeat(7_000), false),
    ]
    for (text, is_first) in cases {
      machine = json.object().put("machine", text)
      decision = json.object().put("machine", text).put("section", text).put("key", text)
      for (path, place) in [("/machines", machine.finish()), ("/decisions", decision.finish())] {
        expect ann.get("{path}?from={codec.base64_url(place)}").json_at("items")
          == if is_first { ann.get(path).json_at("items") } else { "[]" }
      }
    }
  })
}
