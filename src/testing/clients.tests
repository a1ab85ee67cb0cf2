// The people and agents that the scenes are played by.
import codec
import json
import sha256
import server/scenarios { Reply, TestClient, anonymous, as_user }
import ./replies { rows }

pub fn sign_up(name: Str) -> TestClient { as_user(name).with_login(enter("/join", name)) }
pub fn log_in(name: Str) -> TestClient { as_user(name).with_login(enter("/login", name)) }

// Joins or logs in, by `path`.
pub fn enter(path: Str, name: Str, join_code: Str? = none) -> Reply {
  var client = anonymous()
  if join_code is some(code) { client = client.with_header("Join-Code", code) }
  client.post(path, "name={name}&password={name}+password", :form)
}

pub fn named(name: Str) -> Text { json.object().put("name", name).finish() }

pub data Agent { id: Text, client: TestClient }

// Labels are written as "name=value name=value".
pub fn enroll(owner: TestClient, name: Str, labels: Str = "") -> Agent {
  body = json.object().put("name", name).put("labels", Map.of_pairs(pairs(labels)))
  enrolled(owner.post("/machines", if labels == "" { named(name) } else { body.finish() }))
}

pub fn enroll_like(owner: TestClient, name: Str, original: Str, labels: Str? = none) -> Reply {
  var body = json.object().put("name", name).put("like", original)
  if labels is some(own) { body = body.put("labels", Map.of_pairs(pairs(own))) }
  owner.post("/machines", body.finish())
}

pub fn enrolled(reply: Reply) -> Agent {
  client = as_user(reply.text_at("name")).with_login(reply, token_at: "key")
  Agent { id: reply.text_at("id"), client }
}

pub fn put_labels(owner: TestClient, agent: Agent, labels: Str) -> Reply {
  body = json.object().put("labels", Map.of_pairs(pairs(labels))).finish()
  owner.put("/machines/{agent.id}/labels", body)
}

// A machine's sections by name, each of them written as "key=value key=value". A key may have an
// "=" of its own.
pub type Setup = List<(Text, Text)>

fn pairs(section: Str) -> List<(Text, Text)> {
  section.words()
    .map(word => {
      (key, value) = word.cut_last('=')
      (copy key, copy (value else ""))
    })
    .sorted()
}

pub fn digest(section: Str) -> Text {
  codec.hex(sha256.sha256(pairs(section)
    .flat_map(((key, value)) => concat([key, [0], value, [0]]))))
}

// The machine's only package is its role.
pub fn Agent.summarize(self, role: Str, setup: Setup) -> Reply {
  packages: List<Text> = [role]
  @summarize_with(packages, setup)
}

pub fn Agent.summarize_with(self, packages: List<Text>?, setup: Setup) -> Reply {
  var sections = json.object()
  for (name, section) in setup { sections = sections.put(name, digest(section)) }
  @client.put(
    "/agent/summary",
    json.object().put("packages", packages).object("sections", sections).finish(),
  )
}

pub fn Agent.send(self, name: Str, section: Str) -> Reply {
  settings = Map.of_pairs(pairs(section))
  @client.put("/agent/sections/{name}", json.object().put("settings", settings).finish())
}

pub fn Agent.asked_for(self) -> List<Text> {
  work = @client.get("/agent/work")
  List.filled_by(work.int_at("send_details.size"), i => work.text_at("send_details.{i}"))
}

// Sends whatever the service asks for.
pub fn Agent.answer(self, setup: Setup) {
  asked = @asked_for()
  for (name, section) in setup {
    if asked.has(name) { expect @send(name, section).status() == 204 }
  }
}

// Each agent sends its summary. Then each sends the details that it's asked for, which depend on
// the others' summaries.
pub fn check_in_together(agents: [Agent], setup_of: fn(Int) -> Setup, role: Str = "web") {
  for i, agent in agents { expect agent.summarize(role, setup_of(i)).status() == 204 }
  for i, agent in agents { agent.answer(setup_of(i)) }
}

pub fn Agent.check_in(self, setup: Setup) { check_in_together([self], _ => setup) }

// Enrolls role0, role1 and so on.
pub fn enroll_many(owner: TestClient, role: Str, count: Int) -> List<Agent> {
  List.filled_by(count, i => enroll(owner, "{role}{i}"))
}

// Enrolls a machine for each of `sections`, which it checks in with as the section `name`.
pub fn surveyed(owner: TestClient, role: Str, sections: [Text], name: Str = "sshd") -> List<Agent> {
  agents = enroll_many(owner, role, sections.size)
  check_in_together(agents, i => [(name, sections[i])], role)
  agents
}

// Like `surveyed`, but each machine sends just its summary, as soon as it's enrolled.
pub fn summarized(owner: TestClient, role: Str, sections: [Text]) -> List<Agent> {
  List.filled_by(sections.size, i => {
    agent = enroll(owner, "{role}{i}")
    expect agent.summarize(role, [("sshd", sections[i])]).status() == 204
    agent
  })
}

// Each finding, as "name key=value, not common: agree/disagree/awaited/unknown".
pub fn findings(owner: TestClient, query: Str = "?limit=200") -> List<Text> {
  counts = `{peers.agree}/{peers.disagree}/{peers.awaited}/{peers.unknown}`
  rows(owner.get("/findings{query}"), `{name} {key}={value}, not {common}: ` + counts)
}

// The number on the first page of findings.
pub fn awaited(owner: TestClient) -> Int { owner.get("/findings").int_at("awaited") }

pub fn decide(
  owner: TestClient,
  choice: Str,
  agent: Agent,
  value: Text?,
  common: Text?,
  key: Str = "a",
  section: Str = "sshd",
) -> Reply {
  about = json.object().put("machine", agent.id).put("section", section).put("key", key)
  owner.post(
    "/decisions",
    about.put("choice", choice).put("value", value).put("common", common).finish(),
  )
}

pub fn Agent.corrections(self) -> List<Text> {
  rows(@client.get("/agent/work"), `{key}: {current} to {desired}`, "corrections")
}
