test "a section is unknown if it wasn't reported, or the report is a week old" {
  at = Moment.epoch()
  digest: Digest = "a".repeat(64)
  summary = Summary { at, digests: Map.of_pairs([("sshd", digest)]) }
  expect digest_in(summary, "sshd", at + 168h - 1ms) == digest
  expect digest_in(summary, "sshd", at + 168h) is none
  expect digest_in(summary, "cron", at) is none
  expect digest_in(none, "sshd", at) is none
}
