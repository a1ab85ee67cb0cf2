// What a machine's agent sends and is sent.
import codec
import json
import sha256
import server/scenarios { Reply, TestClient }
import ./replies { rows }

pub data Agent { id: Text, client: TestClient }

// A machine's sections by name, each of them written as "key=value key=value". A key may have an
// "=" of its own.
pub type Setup = List<(Text, Text)>

pub fn pairs(section: Str) -> List<(Text, Text)> {
  section.words()
    .map(word => {
      (key, value) = word.cut_last('=')
      (copy key, copy (value else ""))
    })
    .sorted()
}

pub fn digest(section: Str) -> Text {
  codec.hex(sha256.sha256(pairs(section)
    .flat_map(((key, value)) => concat([key, [0], value, [0]]))))
}

// ## Single requests

pub const empty_summary = `{"sections":{}}`

// The machine's only package is its role.
pub fn Agent.summarize(self, role: Str, setup: Setup) -> Reply {
  packages: List<Text> = [role]
  @summarize_with(packages, setup)
}

pub fn Agent.summarize_with(self, packages: List<Text>?, setup: Setup) -> Reply {
  var sections = json.object()
  for (name, section) in setup { sections = sections.put(name, digest(section)) }
  @client.put(
    "/agent/summary",
    json.object().put("packages", packages).object("sections", sections).finish(),
  )
}

pub fn Agent.send(self, name: Str, section: Str) -> Reply {
  settings = Map.of_pairs(pairs(section))
  @client.put("/agent/sections/{name}", json.object().put("settings", settings).finish())
}

pub fn Agent.asked_for(self) -> List<Text> {
  work = @client.get("/agent/work")
  List.filled_by(work.int_at("send_details.size"), i => work.text_at("send_details.{i}"))
}

pub fn Agent.corrections(self) -> List<Text> {
  rows(@client.get("/agent/work"), `{key}: {current} to {desired}`, "corrections")
}

// ## Checking in

// Sends whatever the service asks for.
pub fn Agent.answer(self, setup: Setup) {
  asked = @asked_for()
  for (name, section) in setup {
    if asked.has(name) { expect @send(name, section).status() == 204 }
  }
}

// Each agent sends its summary. Then each sends the details that it's asked for, which depend on
// the others' summaries.
pub fn check_in_together(agents: [Agent], setup_of: fn(Int) -> Setup, role: Str = "web") {
  for i, agent in agents { expect agent.summarize(role, setup_of(i)).status() == 204 }
  for i, agent in agents { agent.answer(setup_of(i)) }
}

pub fn Agent.check_in(self, setup: Setup) { check_in_together([self], _ => setup) }
