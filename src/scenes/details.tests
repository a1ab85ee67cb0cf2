// Which uploads of details are stored, and for how long.
import tasks
import server/scenarios { stored_rows }
import ../main { with_server }
import ../testing/as_agent { Setup }
import ../testing/as_owner { enroll, sign_up }
import ../testing/fleets { summarized, surveyed }

test "details have to match the summary" with scenarios {
  with_server(() => {
    web = summarized(sign_up("ann"), "web", ["root=no", "root=no", "root=yes"])
    expect web[2].send("sshd", "root=no").status() == 409
    expect web[2].send("cron", "root=yes").status() == 409
    expect web[2].client.put("/agent/sections/sshd", `{"settings":{"a":"\u0000"}}`).status() == 400
    expect web.all(agent => agent.asked_for() == ["sshd"])
  })
}

test "a section has at most 5,000 settings, with keys of 255 bytes and values of 4,096"
    with scenarios {
  with_server(() => {
    web = enroll(sign_up("ann"), "web1")
    for (extra, status) in [(0, 204), (1, 400)] {
      for section in [
        List.filled_by(5_000 + extra, i => "k{i}=v").join(" "),
        "{"k".repeat(255 + extra)}=v",
        "k={"v".repeat(4_096 + extra)}",
      ] {
        expect web.summarize("web", [("ssh", section)]).status() == 204
        expect web.send("ssh", section).status() == status
      }
    }
  })
}

test "details are deleted when no machine has them any more" with scenarios {
  with_server(() => {
    ann = sign_up("ann")
    web = surveyed(ann, "web", ["root=no", "root=no", "root=yes"])
    _ = ann.delete("/machines/{web[0].id}")
    expect stored_rows("details").size == 2
    _ = web[2].summarize("web", [("sshd", "root=no")])
    expect stored_rows("details").size == 1
    _ = ann.delete("/machines/{web[1].id}")
    _ = ann.delete("/machines/{web[2].id}")
    expect stored_rows("details").is_empty()
  })
}

// This takes 2,250,256 bytes of the quota.
fn large_section(number: Int) -> Text {
  value = number.zero_pad(380)
  List.filled_by(5_000, i => "{i.zero_pad(6)}={value}").join(" ")
}

test "uploads that arrive together can't pass a machine's share" with scenarios {
  set_time_limit(5m)
  with_server(() => {
    web = enroll(sign_up("ann"), "web0")
    setup: Setup = List.filled_by(9, i => ("s{i}", large_section(i)))
    expect web.summarize("web", setup).status() == 204
    statuses = tasks.map_index(9, i => web.send(setup[i].0, setup[i].1).status())
    expect statuses.sorted() == List.filled(7, 204) + [409, 409]
  })
}

test "a machine's uploads stop at its share of the quota" with scenarios {
  set_time_limit(5m)
  with_server(() => {
    ann = sign_up("ann")
    (greedy, other) = (enroll(ann, "web0"), enroll(ann, "web1"))
    setup: Setup = List.filled_by(8, i => ("s{i}", large_section(i)))
    expect greedy.summarize("web", setup).status() == 204
    for (name, section) in setup[..7] { expect greedy.send(name, section).status() == 204 }
    refusal = greedy.send("s7", setup[7].1)
    expect refusal.status() == 409 and refusal.text_at("message").contains("A machine")
    expect greedy.send("s0", setup[0].1).status() == 204

    expect other.summarize("web", [("s0", large_section(8))]).status() == 204
    expect other.send("s0", large_section(8)).status() == 204

    expect greedy.summarize("web", copy setup[1..]).status() == 204
    expect greedy.send("s7", setup[7].1).status() == 204
  })
}
