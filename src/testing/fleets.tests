// Fleets that the scenes of several subjects start from.
import server/scenarios { TestClient }
import ./as_agent { Agent, check_in_together }
import ./as_owner { decide, enroll, enroll_many, put_labels }

// Enrolls a machine for each of `sections`, which it checks in with as the section `name`.
pub fn surveyed(owner: TestClient, role: Str, sections: [Text], name: Str = "sshd") -> List<Agent> {
  agents = enroll_many(owner, role, sections.size)
  check_in_together(agents, i => [(name, sections[i])], role)
  agents
}

// Like `surveyed`, but each machine sends just its summary, as soon as it's enrolled.
pub fn summarized(owner: TestClient, role: Str, sections: [Text]) -> List<Agent> {
  List.filled_by(sections.size, i => {
    agent = enroll(owner, "{role}{i}")
    expect agent.summarize(role, [("sshd", sections[i])]).status() == 204
    agent
  })
}

// Returns the machine that has two acceptances and a label.
pub fn twice_accepted(owner: TestClient) -> Agent {
  odd = surveyed(owner, "web", ["a=2 b=2", "a=1 b=1", "a=1 b=1"])[0]
  expect put_labels(owner, odd, "site=ams").status() == 204
  for key in ["a", "b"] {
    expect decide(owner, "accept", odd, "2", "1", key).status() == 201
  }

  odd
}
