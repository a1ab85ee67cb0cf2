// Which group a machine is in, in README.md's words. peer_rules.stet is proved against this, so it
// mustn't share that code.
import ./labels { LabelName, Labels }
import ./peer_rules { Rule }

// Each name with its value, as in "role=web,site=ams".
pub spec fn pairs(names: [LabelName], labels: Labels) -> [u8] {
  last = names.last() else return []
  earlier = names[..names.size - 1]
  value = labels.get(last) else return []
  start = if earlier.is_empty() { [] } else { pairs(earlier, labels) + [','] }
  start + last.bytes + ['='] + value.bytes
}

// The id of the group that a machine's labels put it in, if they decide that.
pub spec fn label_group(rule: Rule, labels: Labels) -> [u8]? {
  names = try rule
  if not every name in names { labels.has(name) } { return none }
  if names.is_empty() { "all".bytes } else { pairs(names, labels) }
}

pub spec fn group(rule: Rule, labels: Labels, package_group: Text?) -> [u8]? {
  label_group(rule, labels) else package_group?.bytes
}

// No choice of values can make two groups look like one, or one like two.
pub proof fn same_id_means_same_values(names: [LabelName], a: Labels, b: Labels) {
  require every name in names { a.has(name) and b.has(name) }
  claim (pairs(names, a) == pairs(names, b)) == every name in names { a[name] == b[name] }
  decreases names.size

  last = names.last() else return
  earlier = names[..names.size - 1]
  same_id_means_same_values(earlier, a, b)
  if pairs(names, a) != pairs(names, b) { return }
  start_a = if earlier.is_empty() { [] } else { pairs(earlier, a) + [','] }
  start_b = if earlier.is_empty() { [] } else { pairs(earlier, b) + [','] }
  last_value_is_clear(start_a + last.bytes, a[last].bytes, start_b + last.bytes, b[last].bytes)
}

proof fn last_value_is_clear(a: [u8], a_value: [u8], b: [u8], b_value: [u8]) {
  require not a_value.has('='), not b_value.has('=')
  require a + ['='] + a_value == b + ['='] + b_value
  claim a == b and a_value == b_value
}
