// Phrases that more than one view uses.

pub fn rings(count: Int) -> Text {
  if count == 0 { "still" } else { count.with_noun("ring", "rings") }
}

pub fn fingers(count: Int) -> Text { count.with_noun("finger", "fingers") }
