// Enrolling and labeling a machine, and replacing its key.
import json
import tasks
import server/scenarios { Reply, as_user, kill, start, stored_rows }
import ../main { with_server }
import ../testing/as_agent { check_in_together, empty_summary }
import ../testing/as_owner { decide, enroll, enrolled, labels_of, named, put_labels, sign_up }
import ../testing/replies { rows }

test "a machine is enrolled, and survives a crash" with scenarios {
  with_server(() => {
    ann = sign_up("ann")
    expect ann.post("/machines", named("web1")).status() == 201
    expect ann.post("/machines", named("")).status() == 400
    kill()
    start([])
    listed = ann.get("/machines")
    expect listed.int_at("items.size") == 1 and listed.text_at("items.0.name") == "web1"
  })
}

test "a key stops working once it's replaced, or its machine or its owner is gone" with scenarios {
  with_server(() => {
    ann = sign_up("ann")
    (web, mail) = (enroll(ann, "web1"), enroll(ann, "mail1"))
    renewed = as_user("web1").with_login(ann.post("/machines/{web.id}/key", ""), token_at: "key")
    expect web.client.put("/agent/summary", empty_summary).status() == 401
    expect renewed.put("/agent/summary", empty_summary).status() == 204

    expect ann.delete("/machines/{web.id}").status() == 204
    expect renewed.put("/agent/summary", empty_summary).status() == 401

    expect mail.client.put("/agent/summary", empty_summary).status() == 204
    expect ann.delete("/me").status() == 204
    expect mail.client.put("/agent/summary", empty_summary).status() == 401
  })
}

fn field_names(reply: Reply) -> List<Text> {
  json.parse(reply.body).root().entries().map(member => copy member.name).sorted()
}

test "a machine's correction follows its new key, and a removed machine narrows no list"
    with scenarios {
  with_server(() => {
    ann = sign_up("ann")
    enrollments = ["web1", "web2", "web3"].map(name => ann.post("/machines", named(name)))
    web = enrollments.map(enrolled)
    check_in_together(web, i => [("ssh", if i < 2 { "root=no" } else { "root=yes" })])
    expect decide(ann, "adopt", web[2], "yes", "no", "root", "ssh").status() == 201

    replacement = ann.post("/machines/{web[2].id}/key", "")
    for reply in [enrollments[2], replacement] {
      expect field_names(reply) == ["id", "key", "labels", "name", "reported_at", "sections"]
    }

    expect replacement.json_at("sections") == `["ssh"]`
    expect web[2].client.get("/agent/work").status() == 401
    expect enrolled(replacement).corrections() == ["root: yes to no"]

    expect ann.delete("/machines/{web[2].id}").status() == 204
    for path in ["/findings", "/decisions"] {
      expect ann.get("{path}?machine={web[2].id}").status() == 404
    }
  })
}

// ## Labels

test "labels are replaced whole, are in every reply about the machine, and outlast its reports"
    with scenarios {
  with_server(() => {
    ann = sign_up("ann")
    web = enroll(ann, "web1")
    expect labels_of(ann, web) == "\{}"
    expect put_labels(ann, web, "role=web site=ams").status() == 204
    expect put_labels(ann, web, "os=Ubuntu-22.04").status() == 204
    expect web.summarize("web", []).status() == 204
    os = `{"os":"Ubuntu-22.04"}`
    expect ann.post("/machines/{web.id}/key", "").json_at("labels") == os
    expect ann.post("/machines", `{"name":"db1","labels":{"a":"B_"}}`).json_at("labels")
      == `{"a":"B_"}`

    kill()
    start([])
    expect rows(ann.get("/machines"), `{labels}`) == [os, `{"a":"B_"}`]
    expect put_labels(ann, web, "").status() == 204 and labels_of(ann, web) == "\{}"
  })
}

test "malformed labels change nothing, and enroll nothing" with scenarios {
  with_server(() => {
    ann = sign_up("ann")
    web = enroll(ann, "web1", "site=ams")
    longest = "a".repeat(64)
    for labels in [
      json.encode(Map.of_pairs(List.filled_by(9, i => ("n{i}", "v")))),
      `{"Site":"ams"}`,
      `{"":"ams"}`,
      `{"site":""}`,
      `{"site":"a,b"}`,
      `{"site":"a=b"}`,
      `{"site":"é"}`,
      `{"site":null}`,
      `{"site":"ams","site":"nyc"}`,
      json.object().put("site", "{longest}a").finish(),
      json.object().put("{longest}a", "ams").finish(),
      "null",
    ] {
      expect ann.put("/machines/{web.id}/labels", "\{\"labels\":{labels}}").status() == 400
      expect ann.post("/machines", "\{\"name\":\"db1\",\"labels\":{labels}}").status() == 400
    }

    expect ann.put("/machines/{web.id}/labels", "\{}").status() == 400
    expect labels_of(ann, web) == `{"site":"ams"}` and stored_rows("machines").size == 1

    most = List.filled_by(8, i => "{i.zero_pad(64)}={longest}").join(" ")
    expect put_labels(ann, web, most).status() == 204
  })
}

test "only its owner labels a machine" with scenarios {
  with_server(() => {
    ann = sign_up("ann")
    web = enroll(ann, "web1", "site=ams")
    expect put_labels(sign_up("bo"), web, "site=nyc").status() == 404
    expect put_labels(web.client, web, "site=nyc").status() == 401
    expect web.client.put("/agent/summary", `{"sections":{},"labels":{"site":"nyc"}}`).status()
      == 400
    expect labels_of(ann, web) == `{"site":"ams"}`
  })
}

test "labels and a summary that arrive together are both kept" with scenarios {
  with_server(() => {
    ann = sign_up("ann")
    web = enroll(ann, "web1")
    _ = simulate(only: [], () => tasks.map_index(2, i => {
      if i == 0 { put_labels(ann, web, "site=ams") } else { web.summarize("web", [("net", "a=1")]) }
    }))

    expect labels_of(ann, web) == `{"site":"ams"}`
    expect ann.get("/machines/{web.id}").json_at("sections") == `["net"]`
  })
}
