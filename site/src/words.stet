// Phrases that more than one view uses.
import ./rules/morning { Clue }

pub fn rings(count: Int) -> Text {
  if count == 0 { "still" } else { count.with_noun("ring", "rings") }
}

pub fn fingers(count: Int) -> Text { count.with_noun("finger", "fingers") }

pub fn medallion(number: Int, clue: Clue) -> Text {
  "Medallion {number}, {clue.pair.name()}: {rings(clue.rings)}"
}

// As in "2, 4 or 6".
pub fn listed(numbers: [Int], conjunction: Str) -> Text {
  var earlier = numbers.map(number => "{number}")
  last = earlier.pop() else return ""
  if earlier.is_empty() { last } else { "{earlier.join(", ")} {conjunction} {last}" }
}
