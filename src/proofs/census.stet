// Why a census's tallies give the counts that uniqueness.stet defines.
part of census

// Counting the values that one machine has is the same as counting those machines.
proof fn lone_values_are_lone_machines(
  entries: [MapEntry<(Str, Str), Int>],
  group: Group,
  setting: Setting,
) {
  require every i in 0..entries.size {
    every j in 0..i { entries[i].key != entries[j].key }
  }

  require every it in entries {
    if it.key.0 == setting.key { it.value == uniqueness.holders(group, setting, it.key.1) }
  }

  claim entries.count(it => it.key.0 == setting.key and it.value == 1)
    == group.members.count(member => is_lone_in(entries, group, setting, member))
  decreases entries.size

  last = entries.last() else return
  earlier = entries[..entries.size - 1]
  lone_values_are_lone_machines(earlier, group, setting)
  if last.key.0 == setting.key and last.value == 1 {
    prove every member in group.members {
      Int(is_lone_in(entries, group, setting, member))
        == Int(is_lone_in(earlier, group, setting, member))
          + Int(member.reading(setting) is :known(some(own)) and own == last.key.1)
    }

    prove group.members.count(member => is_lone_in(entries, group, setting, member))
      == group.members.count(member => is_lone_in(earlier, group, setting, member))
        + uniqueness.holders(group, setting, last.key.1)
  } else {
    prove every member in group.members {
      is_lone_in(entries, group, setting, member) == is_lone_in(earlier, group, setting, member)
    }
  }
}

spec fn is_lone_in(
  entries: [MapEntry<(Str, Str), Int>],
  group: Group,
  setting: Setting,
  member: Member,
) -> Bool {
  member.reading(setting) is :known(some(own))
    and uniqueness.holders(group, setting, own) == 1
    and any it in entries { it.key.0 == setting.key and it.key.1 == own }
}

// What one group's tallies say about a setting.
proof fn tallies_count_lone_machines(
  popularity: Map<(Str, Str), Int>,
  group: Group,
  setting: Setting,
) {
  require every _, machines in popularity { machines > 0 }
  require every value: Text {
    (popularity.get((setting.key[..], value[..])) else 0)
      == uniqueness.holders(group, setting, value)
  }

  claim popularity.any((pair, _) => pair.0 == setting.key) == uniqueness.has_setting(group, setting)
  claim popularity.count((pair, machines) => pair.0 == setting.key and machines == 1)
    == uniqueness.lone(group, setting)

  lone_values_are_lone_machines(popularity.entry_list(), group, setting)
  prove every member in group.members {
    if member.reading(setting) is :known(some(own)) {
      uniqueness.holders(group, setting, own) > 0 and popularity.has((setting.key[..], own[..]))
    }
  }
}

// One machine has `key`, and has it with `value`.
spec fn is_only_holder(popularity: Map<(Str, Str), Int>, key: Str, value: Str) -> Bool {
  popularity.get((key, value)) == 1
    and every pair, _ in popularity { pair.0 != key or pair.1 == value }
}

proof fn own_key_has_one_holder(popularity: Map<(Str, Str), Int>, group: Group, setting: Setting) {
  require every _, machines in popularity { machines > 0 }
  require every value: Text {
    (popularity.get((setting.key[..], value[..])) else 0)
      == uniqueness.holders(group, setting, value)
  }

  require uniqueness.is_usual_own_key(group, setting)
  claim any value: Text {
    is_only_holder(popularity, setting.key, value)
      and uniqueness.is_usual_for_own_keys(group, setting.section, value)
  }

  prove every a: Text, b: Text {
    uniqueness.holders(group, setting, a)
        + (if a == b { 0 } else { uniqueness.holders(group, setting, b) })
      <= 1
  } by {
    holders_have_the_key(group, setting, a, b)
  }

  prove every member in group.members {
    if member.reading(setting) is :known(some(own)) {
      uniqueness.holders(group, setting, own) > 0 and is_only_holder(popularity, setting.key, own)
    }
  }
}

proof fn holders_have_the_key(group: Group, setting: Setting, a: Str, b: Str) {
  claim uniqueness.holders(group, setting, a)
      + (if a == b { 0 } else { uniqueness.holders(group, setting, b) })
    <= uniqueness.key_holders(group, setting.section, setting.key)
}
