// What an agent says about its machine. A section is a named part of the setup, such as "sshd".
// A summary has just a digest for each one, and its details are the settings themselves.
import codec
import sha256 { Sha256 }

pub type SectionName = Text
  where 1 <= it.size <= 64 and it.bytes.all(b => b is 'a'..='z' | '0'..='9' | '_' | '-'),
    "must be 1 to 64 lower-case letters, digits, - or _"

pub type Digest = Text
  where it.size == 64 and it.bytes.all(b => b is '0'..='9' | 'a'..='f'),
    "must be a SHA-256 hash in lower-case hex"

// An agent that has been silent for this long has failed to report every section.
const summary_lifetime = 7 * 24h

// An agent's latest summary. A section that it failed to read isn't in `digests`.
pub data Summary { at: Moment, digests: Frozen<Map<Text, Digest>> }

pub fn Summary.has_expired(self, now: Moment) -> Bool { now - @at >= summary_lifetime }

// Returns none if the section is unknown.
pub fn Summary.digest(self, section: Str, now: Moment) -> read Digest? {
  from self
  claim if now - @at < 168h { result == @digests.get(section) } else { result is none }

  if @has_expired(now) { return none }
  @digests.get(section)
}

// Each known section's name and digest, or just those of `only`.
pub fn Summary.known_digests(self, now: Moment, only: Str?) -> List<(Text, Text)> {
  claim every (name, digest) in result {
    (only is none or only == name[..]) and @digest(name, now) is some(known) and known == digest
  }

  claim every name: Text {
    if (only is none or only == name[..]) and @digest(name, now) is not none {
      any it in result { it.0 == name }
    }
  }

  var known = List<(Text, Text)>()
  for name, _ in @digests {
    invariant every done: Text {
      if (only is none or only == done[..])
          and @digest(done, now) is not none
          and not _rest.has(done) {
        any it in known { it.0 == done }
      }
    }

    if only is some(wanted) and name != wanted { continue }
    known.push((name, @digest(name, now) else continue))
  }

  known
}

pub fn Summary.known_sections(self, now: Moment) -> List<Text> {
  @digests.keys().filter(section => @digest(section, now) is not none).sorted()
}

// A digest ends each key and each value with a NUL, so neither may contain one.
pub type Key = Text
  where 1 <= it.size <= 255 and not it.bytes.has(0), "must be 1 to 255 bytes, with no NUL"

pub type Value = Text
  where it.size <= 4_096 and not it.bytes.has(0), "must be at most 4,096 bytes, with no NUL"

pub type Settings = Map<Key, Value> where it.size <= 5_000, "can have at most 5,000 settings"

// All of one section. A key that isn't here is known to be absent from the machine.
pub data Details { settings: Settings }

pub fn Details.digest(self) -> Text {
  var hash = Sha256()
  for key in @settings.keys().sorted() { hash.add(concat([key, [0], @settings[key], [0]])) }
  codec.hex(hash.digest())
}

// Details with their digest, which is worked out before a change so as not to hold up other
// writers.
pub type Digested { pub readonly details: Frozen<Details>, pub readonly digest: Text }
  claim @digest == @details.digest()

pub fn Digested.new(take settings: Settings) -> Digested {
  claim identical(result.details.settings, old settings)

  details = Frozen.of(Details { settings })
  Digested { details, digest: details.digest() }
}

// Roughly the bytes of memory that these take, for the fleet's quota.
pub fn Details.weight(self) -> Size {
  256 + @settings.map((key, value) => 64 + key.size + value.size).sum()
}
