// What an agent says about its machine. A section is a named part of the setup, such as "sshd".
// A summary has just a digest for each one.

pub type SectionName = Text
  where 1 <= it.size <= 64 and it.bytes.all(b => b is 'a'..='z' | '0'..='9' | '_' | '-'),
    "must be 1 to 64 lower-case letters, digits, - or _"

pub type Digest = Text
  where it.size == 64 and it.bytes.all(b => b is '0'..='9' | 'a'..='f'),
    "must be a SHA-256 hash in lower-case hex"

// An agent that has been silent for this long has failed to report every section.
const summary_lifetime = 7 * 24h

// An agent's latest summary. A section that it failed to read isn't in `digests`.
pub data Summary { at: Moment, digests: Map<Text, Digest> }

// Returns none if the section is unknown.
pub fn digest_in(summary: Summary?, section: Str, now: Moment) -> Digest? {
  claim if summary is some(latest) and now - latest.at < 168h {
    result == latest.digests.get(section)
  } else {
    result is none
  }

  latest = try summary
  if now - latest.at >= summary_lifetime { return none }
  latest.digests.get(section)
}
