// A fleet as it's known at one moment, in plain values that can be compared without the store.
import ./peers { Reading }
import ./sections { Details, Key, SectionName }

pub data Setting { section: SectionName, key: Key }

// A section that was reported. `details` is none until some agent has sent them.
pub data Section { digest: Text, details: Frozen<Details>? }

// A section that isn't in `sections` is unknown.
pub data Member { id: Text, name: Text, sections: Map<Text, Section> }

// The members are in the order of their ids.
pub data Group { id: Text, members: List<Member> }

pub fn Member.reading(self, setting: Setting) -> Reading {
  claim (result is :unknown) == not @sections.has(setting.section)
  claim if @sections.get(setting.section)?.details is some(details) {
    result == :known(details.settings.get(setting.key))
  } else {
    result is not :known(_)
  }

  section = @sections.get(setting.section) else return :unknown
  details = section.details else return :awaited
  :known(details.settings.get(setting.key))
}
