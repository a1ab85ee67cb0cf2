// What an owner decided about one setting on one machine, and what follows from that.
import ./peer_counts { Reading }

pub type Choice = accept | adopt

// `value` and `common` are what the finding showed when the owner chose.
pub data Decision { id: Text, choice: Choice, value: Text?, common: Text?, at: Moment }

pub spec fn Decision.is_copy_of(self, original: Decision?, now: Moment) -> Bool {
  original is some(it)
    and @choice == it.choice
    and @value == it.value
    and @common == it.common
    and @at == now
}

// Whether this answers a finding, which is then not shown. An accepted value stays accepted when
// the peers move on, but an adoption only answers for the value that was adopted.
pub fn Decision.settles(self, value: Text?, common: Text?) -> Bool {
  @value == value and (@choice is :accept or @common == common)
}

// A decision has `lapsed` while the machine has a value that it says nothing about.
pub type Status = accepted | pending | applied | lapsed | unknown

pub fn Decision.status(self, reading: Reading) -> Status {
  :known(current) = reading else return :unknown
  match @choice {
    :accept if current == @value => :accepted
    :adopt if current == @value => :pending
    :adopt if current == @common => :applied
    else => :lapsed
  }
}
