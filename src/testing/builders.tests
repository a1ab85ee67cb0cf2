// Builds values directly, for the tests that run no server.
import ../fleet { Group, Member, Section }
import ../sections { Details, Key, Value }

// Each machine's section is written as "key=value key=value". "?" wasn't reported, and "." is
// awaited.
pub fn group(id: Str, machines: [Str]) -> Group {
  members = List.filled_by(machines.size, i => {
    var reported = Map<Text, Section>(), settings = Map<Key, Value>()
    for word in machines[i].words() { settings[word.cut('=').0] = word.cut('=').1 else "" }
    details = if machines[i] == "." { none } else { some(Frozen.of(Details { settings })) }
    if machines[i] != "?" { reported["sshd"] = Section { digest: machines[i], details } }
    Frozen.of(Member { id: "{id}{i}", name: "{id}{i}", sections: reported })
  })

  Group { id, members }
}
