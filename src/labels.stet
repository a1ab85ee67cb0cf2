// What an owner says about a machine, such as its role and its site.
import ./sections { SectionName }

pub type LabelName = SectionName

pub type LabelValue = Text
  where 1 <= it.size <= 64
      and it.bytes.all(b => b is 'a'..='z' | 'A'..='Z' | '0'..='9' | '-' | '_' | '.'),
    "must be 1 to 64 letters, digits, -, _ or ."

pub type Labels = Map<LabelName, LabelValue> where it.size <= 8, "can have at most 8 labels"
