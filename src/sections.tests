test "a section is unknown if it wasn't reported, or the report is a week old" {
  at = Moment.epoch()
  digest: Digest = "a".repeat(64)
  summary = Summary { at, digests: Frozen.of(Map.of_pairs([("sshd", digest)])) }
  expect summary.digest("sshd", at + 168h - 1ms) == digest
  expect summary.digest("sshd", at + 168h) is none
  expect summary.digest("cron", at) is none
}

fn digest_of(take settings: List<(Key, Value)>) -> Text {
  Details { settings: Map.of_pairs(settings) }.digest()
}

// These are from sha256sum.
test digest_of {
  []                      => "e3b0c44298fc1c149afbf4c8996fb92427ae41e4649b934ca495991b7852b855"
  [("a", ""), ("B", "1")] => "a72cec21236f888ba0cc456ab2f0f99fd97719042dc309a9c13435767c3a7ecd"
}

expect digest_of([("ab", "c")]) != digest_of([("a", "bc")])
