// What a summary says about its machine, and for how long.
import json
import tasks
import server/scenarios { TestClient, day, wait }
import ../main { with_server }
import ../testing/as_agent { Setup, digest }
import ../testing/as_owner {
  awaited, enroll, enroll_many, findings, grouped_names, log_in, sign_up,
}
import ../testing/fleets { summarized, surveyed }
import ../testing/replies { rows }

test "a summary replaces the last one, and its sections are known for a week" with scenarios {
  with_server(() => {
    ann = sign_up("ann")
    web = enroll(ann, "web1")
    digest = json.quote("a".repeat(64))
    for (sshd, cron, known) in [(digest, digest, `["cron","sshd"]`), ("null", digest, `["cron"]`)] {
      summary = "\{\"sections\":\{\"sshd\":{sshd},\"cron\":{cron}}}"
      expect web.client.put("/agent/summary", summary).status() == 204
      expect ann.get("/machines/{web.id}").json_at("sections") == known
    }

    expect web.client.put("/agent/summary", `{"sections":{"sshd":"abc"}}`).status() == 400
    wait(7 * day)
    expect log_in("ann").get("/machines/{web.id}").json_at("sections") == "[]"
  })
}

test "a summary has at most 5,000 packages and 64 sections" with scenarios {
  with_server(() => {
    ann = sign_up("ann")
    web = enroll(ann, "web1")
    for (count, status) in [(5_000, 204), (5_001, 400)] {
      expect web.summarize_with(List.filled_by(count, i => "p{i}"), []).status() == status
    }

    for (count, status) in [(64, 204), (65, 400)] {
      setup: Setup = List.filled_by(count, i => ("s{i}", "a=1"))
      expect web.summarize("web", setup).status() == status
      expect ann.get("/machines/{web.id}").int_at("sections.size") == 64
    }
  })
}

test "agents that check in at the same time form one group, and are each counted once"
    with scenarios {
  with_server(() => {
    ann = sign_up("ann")
    sections = ["a=2", "a=1", "a=1"]
    web = enroll_many(ann, "web", 3)
    _ = simulate(only: [], () => tasks.map_index(3, i => {
      expect web[i].summarize("web", [("sshd", sections[i])]).status() == 204
      expect web[i].send("sshd", sections[i]).status() == 204
    }))

    expect findings(ann) == ["web0 a=2, not 1: 2/0/0/0"]
  })
}

// ## What an agent failed to read

test "an agent that could read nothing loses its vote" with scenarios {
  summary = each(`{"packages":["web"],"sections":null}`, `{"packages":["web"]}`, `{}`)
  with_server(() => {
    ann = sign_up("ann")
    web = surveyed(ann, "web", ["root=no", "root=no", "root=no", "root=yes"])
    expect web[0].client.put("/agent/summary", `{"sections":7}`).status() == 400
    expect findings(ann) == ["web3 root=yes, not no: 3/0/0/0"]

    expect web[0].client.put("/agent/summary", summary).status() == 204
    expect findings(ann) == ["web3 root=yes, not no: 2/0/0/1"]
    machine = ann.get("/machines/{web[0].id}")
    expect machine.json_at("sections") == "[]" and machine.json_at("silent") == "false"
    expect grouped_names(ann) == ["web0 web1 web2 web3"]
  })
}

// How an agent writes one part of its summary.
type Part = sent | null | left_out | malformed

fn Part.member(self, name: Str, value: Str) -> List<Text> {
  match self {
    :sent => ["{json.quote(name)}:{value}"]
    :null => ["{json.quote(name)}:null"]
    :left_out => []
    :malformed => ["{json.quote(name)}:7"]
  }
}

test "however a summary is written, a section votes only if the latest accepted one has it"
    with scenarios {
  (packages, sections, sshd) = (each(Part.all), each(Part.all), each(Part.all))
  with_server(() => {
    ann = sign_up("ann")
    web = surveyed(ann, "web", ["a=1", "a=1", "a=1", "a=2"])
    before = ann.get("/machines").body
    digest = json.quote(as_agent.digest("a=1"))
    digests = (sshd.member("sshd", digest) + Part.sent.member("cron", digest)).join(",")
    members = packages.member("packages", `["web"]`) + sections.member("sections", "\{{digests}}")
    status = web[0].client.put("/agent/summary", "\{{members.join(",")}}").status()

    is_bad = [packages, sections].has(:malformed) or (sections is :sent and sshd is :malformed)
    expect status == if is_bad { 400 } else { 204 }
    if is_bad { expect ann.get("/machines").body == before }
    counts = if is_bad or (sections is :sent and sshd is :sent) { "3/0/0/0" } else { "2/0/0/1" }
    expect findings(ann) == ["web3 a=2, not 1: {counts}"]
  })
}

test "a body that isn't a summary isn't taken for an empty one" with scenarios {
  with_server(() => {
    ann = sign_up("ann")
    web = summarized(ann, "web", ["a=1"])[0]
    before = ann.get("/machines").body
    for body in ["", "null", "[]", `{"sections":[]}`, `{"sections":""}`, `{"section":{}}`] {
      expect web.client.put("/agent/summary", body).status() == 400
    }

    expect ann.get("/machines").body == before
  })
}

// ## Silence

fn silent(owner: TestClient, query: Str = "") -> Int {
  owner.get("/findings{query}").int_at("silent")
}

test "a fleet that has gone silent doesn't look clean" with scenarios {
  with_server(() => {
    var ann = sign_up("ann")
    web = surveyed(ann, "web", ["root=no", "root=no", "root=yes"]) + [enroll(ann, "web3")]
    odd = findings(ann)
    expect odd == ["web2 root=yes, not no: 2/0/0/0"]
    expect silent(ann) == 1 and silent(ann, "?machine={web[0].id}") == 1
    expect silent(sign_up("bo")) == 0

    wait(6 * day)
    for agent in web[..2] { agent.check_in([("sshd", "root=no")]) }
    wait(day - 1m)
    expect silent(log_in("ann")) == 1
    wait(1m)
    ann = log_in("ann")
    expect findings(ann) == [] and awaited(ann) == 0 and silent(ann) == 2
    flags: List<Text> = ["false", "false", "true", "true"]
    expect rows(ann.get("/machines"), `{silent}`) == flags
    expect web.map(agent => ann.get("/machines/{agent.id}").json_at("silent")) == flags
    expect silent(log_in("bo")) == 0

    web[2].check_in([("sshd", "root=yes")])
    expect findings(ann) == odd and silent(ann) == 1 and silent(log_in("bo")) == 0
  })
}
