fn profile(labels: [(Text, Text)], package_group: Text? = "packages") -> Profile {
  var found: Labels = Map()
  for (name, value) in labels { found[name] = value }
  Profile { labels: Frozen.of(found), package_group }
}

test "a machine's group comes from the listed labels if it has them all" {
  web = profile([("site", "ams"), ("role", "web"), ("os", "Ubuntu-22.04")], each(none, some("g")))
  expect web.group(PeerRules(["site", "role"]).default) == "role=web,site=ams"
  expect web.group(["os"]) == "os=Ubuntu-22.04"
  expect web.group([]) == "all"
  expect web.group(["rack", "site"]) == web.package_group
  expect web.group(none) == web.package_group
}

test "a value's case matters" {
  expect profile([("site", "ams")]).group(["site"]) != profile([("site", "AMS")]).group(["site"])
}

test "a section goes by its own entry, even a null, and otherwise by the default" {
  var sections: SectionRules = Map()
  sections["net"] = ["site"]
  sections["sshd"] = none
  rules = PeerRules(["role"], sections)
  expect rules.rule_for("net") == ["site"] and rules.rule_for("app") == ["role"]
  expect rules.rule_for("sshd") is none
}
