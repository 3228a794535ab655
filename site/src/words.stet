// Phrases that more than one view uses.

pub fn rings(count: Int) -> Text {
  if count == 0 { "still" } else { count.with_noun("ring", "rings") }
}
