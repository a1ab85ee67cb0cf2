// Each character is a machine, and the first is the one that's judged. `?` is unknown, `.` is
// awaited, `-` lacks the setting, and a letter is a value.
fn reading(symbol: Char) -> Reading {
  match symbol {
    '?' => :unknown
    '.' => :awaited
    '-' => :known(none)
    else => :known("{symbol}")
  }
}

fn judged(machines: Str, common: Text?) -> Text {
  readings = machines.char_list().map(symbol => reading(symbol))
  total = oddity(readings[0], readings[1..], common) else return "not odd"
  "{total.agree} to {total.disagree}, {total.awaited} awaited, {total.unknown} unknown"
}

test judged {
  "baa", "a"      => "2 to 0, 0 awaited, 0 unknown"
  "baaaab-", "a"  => "4 to 2, 0 awaited, 0 unknown"
  "baa?????", "a" => "2 to 0, 0 awaited, 5 unknown"
  "baaa.", "a"    => "3 to 0, 1 awaited, 0 unknown"
  "-aa", "a"      => "2 to 0, 0 awaited, 0 unknown"
  "a--", none     => "2 to 0, 0 awaited, 0 unknown"
  "a??", none     => "not odd"
  "?aa", "a"      => "not odd"
  ".aa", "a"      => "not odd"
  "aaa", "a"      => "not odd"
  "b", "a"        => "not odd"
  "ba", "a"       => "not odd"
  "baab", "a"     => "not odd"
  "baa.", "a"     => "not odd"
}
