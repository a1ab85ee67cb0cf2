// Builds values directly, for the tests that run no server.
import server/private_rows { Private }
import server/saved_state
import ../access { Viewer }
import ../fleet { Group, Member, Section }
import ../sections { Details, Digest, Digested, Key, Summary, Value }
import ../state { Machine, State }

// Each machine's section is written as "key=value key=value". "?" wasn't reported, and "." is
// awaited.
pub fn group(id: Str, machines: [Str]) -> Group {
  members = List.filled_by(machines.size, i => {
    var reported = Map<Text, Section>(), settings = Map<Key, Value>()
    for word in machines[i].words() { settings[word.cut('=').0] = word.cut('=').1 else "" }
    details = if machines[i] == "." { none } else { some(Frozen.of(Details { settings })) }
    if machines[i] != "?" { reported["sshd"] = Section { digest: machines[i], details } }
    Frozen.of(Member { id: "{id}{i}", name: "{id}{i}", sections: reported })
  })

  Group { id, members }
}

// ## Ann's fleet in the tables, at the epoch

pub fn ann() -> Viewer {
  access.writer_for(saved_state.fake_tx("ann", Moment.epoch()))
}

// The sections are called s0, s1 and so on.
pub fn summary_of(reported: [Digested]) -> Summary {
  var digests = Map<Text, Digest>()
  for i, it in reported { digests["s{i}"] = it.digest }
  Summary { at: Moment.epoch(), digests: Frozen.of(digests) }
}

// Saves a machine with that summary, and the details for it.
pub fn put_machine(edit state: State, id: Str, reported: [Digested]) {
  machine = Machine { name: "host", key_hash: id, summary: summary_of(reported) }
  state.machines.put(("ann", id), Private("ann", machine))
  for it in reported {
    state.details.put(("ann", it.digest), Private("ann", it.details))
  }
}
