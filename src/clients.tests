// The people and agents that the scenes are played by.
import json
import server/scenarios { TestClient, anonymous, as_user }

pub fn sign_up(name: Str) -> TestClient { enter("/join", name) }
pub fn log_in(name: Str) -> TestClient { enter("/login", name) }

fn enter(path: Str, name: Str) -> TestClient {
  as_user(name).with_login(anonymous().post(path, "name={name}&password={name}+password", :form))
}

pub fn named(name: Str) -> Text { json.object().put("name", name).finish() }

pub data Agent { id: Text, client: TestClient }

pub fn enroll(owner: TestClient, name: Str) -> Agent {
  reply = owner.post("/machines", named(name))
  Agent { id: reply.text_at("id"), client: as_user(name).with_login(reply, token_at: "key") }
}
