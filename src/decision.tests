fn decided(choice: Choice) -> Decision {
  Decision { id: "d", choice, value: "odd", common: "usual", at: Moment.epoch() }
}

fn settles(choice: Choice, value: Text?, common: Text?) -> Bool {
  decided(choice).settles(value, common)
}

test settles {
  :accept, "odd", "usual"   => true
  :accept, "odd", "newer"   => true
  :accept, "odder", "usual" => false
  :accept, none, "usual"    => false
  :adopt, "odd", "usual"    => true
  :adopt, "odd", "newer"    => false
  :adopt, "odder", "usual"  => false
}

fn status(choice: Choice, reading: Reading) -> Status { decided(choice).status(reading) }

test status {
  :accept, :known("odd")   => :accepted
  :accept, :known("usual") => :lapsed
  :adopt, :known("odd")    => :pending
  :adopt, :known("usual")  => :applied
  :adopt, :known(none)     => :lapsed
  :adopt, :awaited         => :unknown
  :adopt, :unknown         => :unknown
}
