// Phrases that more than one view uses.
import ./rules/morning { Clue }

pub fn rings(count: Int) -> Text {
  if count == 0 { "still" } else { count.with_noun("ring", "rings") }
}

pub fn fingers(count: Int) -> Text { count.with_noun("finger", "fingers") }

pub fn medallion(number: Int, clue: Clue) -> Text {
  "Medallion {number}, {clue.pair.name()}: {rings(clue.rings)}"
}
