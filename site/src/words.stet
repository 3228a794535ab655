// Phrases that more than one view uses.
import ./rules/morning { Clue }

pub fn rings(count: Int) -> Text {
  if count == 0 { "still" } else { one_of([count], "ring") }
}

pub fn fingers(count: Int) -> Text { one_of([count], "finger") }

// How far apart two sections are. `gaps` is just 0, or else has no 0 in it.
pub fn apart(gaps: [Int]) -> Text {
  if gaps == [0] { "the same length" } else { "{one_of(gaps, "finger")} apart" }
}

// As in "1 finger", or "2, 4 or 6 rings".
pub fn one_of(counts: [Int], noun: Str) -> Text {
  "{listed(counts, "or")} {noun}{if counts == [1] { "" } else { "s" }}"
}

pub fn medallion(number: Int, clue: Clue) -> Text {
  "Medallion {number}, {clue.pair.name()}: {rings(clue.rings)}"
}

// As in "2, 4 or 6".
pub fn listed(numbers: [Int], conjunction: Str) -> Text {
  var earlier = numbers.map(number => "{number}")
  last = earlier.pop() else return ""
  if earlier.is_empty() { last } else { "{earlier.join(", ")} {conjunction} {last}" }
}
