// What a fleet's owner does and sees.
import json
import server/scenarios { Reply, TestClient, anonymous, as_user }
import ./as_agent { Agent, pairs }
import ./replies { rows }

// ## Accounts

pub fn sign_up(name: Str) -> TestClient { as_user(name).with_login(enter("/join", name)) }
pub fn log_in(name: Str) -> TestClient { as_user(name).with_login(enter("/login", name)) }

// Joins or logs in, by `path`.
pub fn enter(path: Str, name: Str, join_code: Str? = none) -> Reply {
  var client = anonymous()
  if join_code is some(code) { client = client.with_header("Join-Code", code) }
  client.post(path, "name={name}&password={name}+password", :form)
}

// ## Machines

pub fn named(name: Str) -> Text { json.object().put("name", name).finish() }

// Labels are written as "name=value name=value".
pub fn enroll(owner: TestClient, name: Str, labels: Str = "") -> Agent {
  body = json.object().put("name", name).put("labels", Map.of_pairs(pairs(labels)))
  enrolled(owner.post("/machines", if labels == "" { named(name) } else { body.finish() }))
}

// Enrolls role0, role1 and so on.
pub fn enroll_many(owner: TestClient, role: Str, count: Int) -> List<Agent> {
  List.filled_by(count, i => enroll(owner, "{role}{i}"))
}

pub fn enroll_like(owner: TestClient, name: Str, original: Str, labels: Str? = none) -> Reply {
  var body = json.object().put("name", name).put("like", original)
  if labels is some(own) { body = body.put("labels", Map.of_pairs(pairs(own))) }
  owner.post("/machines", body.finish())
}

pub fn enrolled(reply: Reply) -> Agent {
  client = as_user(reply.text_at("name")).with_login(reply, token_at: "key")
  Agent { id: reply.text_at("id"), client }
}

pub fn put_labels(owner: TestClient, agent: Agent, labels: Str) -> Reply {
  body = json.object().put("labels", Map.of_pairs(pairs(labels))).finish()
  owner.put("/machines/{agent.id}/labels", body)
}

pub fn labels_of(owner: TestClient, agent: Agent) -> Text {
  owner.get("/machines/{agent.id}").json_at("labels")
}

// ## Groups

pub const first_rules = `{"default":null,"sections":{}}`
pub const net_by_site = `{"default":null,"sections":{"net":["site"]}}`

pub fn set_rules(owner: TestClient, rules: Str) {
  expect owner.put("/peer-rules", rules).status() == 204
}

// Each group, as its machines' names.
pub fn grouped_names(owner: TestClient, query: Str = "") -> List<Text> {
  groups = owner.get("/groups{query}")
  List.filled_by(groups.int_at("items.size"), i => {
    rows(groups, `{name}`, "items.{i}.machines").sorted().join(" ")
  })
}

// ## Findings and decisions

// Each finding, as "name key=value, not common: agree/disagree/awaited/unknown".
pub fn findings(owner: TestClient, query: Str = "?limit=200") -> List<Text> {
  counts = `{peers.agree}/{peers.disagree}/{peers.awaited}/{peers.unknown}`
  rows(owner.get("/findings{query}"), `{name} {key}={value}, not {common}: ` + counts)
}

// The number on the first page of findings.
pub fn awaited(owner: TestClient) -> Int { owner.get("/findings").int_at("awaited") }

pub fn decide(
  owner: TestClient,
  choice: Str,
  agent: Agent,
  value: Text?,
  common: Text?,
  key: Str = "a",
  section: Str = "sshd",
) -> Reply {
  about = json.object().put("machine", agent.id).put("section", section).put("key", key)
  owner.post(
    "/decisions",
    about.put("choice", choice).put("value", value).put("common", common).finish(),
  )
}

// Each of a machine's decisions, as "section key choice value common status".
pub fn decisions_of(owner: TestClient, agent: Agent) -> List<Text> {
  page = owner.get("/decisions?machine={agent.id}")
  rows(page, `{section} {key} {choice} {value} {common} {status}`)
}

pub fn first_decision(owner: TestClient, agent: Agent, field: Str) -> Text {
  owner.get("/decisions?machine={agent.id}").text_at("items.0.{field}")
}

pub fn withdraw_first(owner: TestClient, agent: Agent) {
  expect owner.delete("/decisions/{first_decision(owner, agent, "id")}").status() == 204
}
