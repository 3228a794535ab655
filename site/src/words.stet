// Phrases that more than one view uses.
import ./rules/horns { Horn, Kind, Pair }

pub fn rings(count: Int) -> Text {
  if count == 0 { "still" } else { count.with_noun("ring", "rings") }
}

fn horn(of: Horn) -> Text { Kind.all.map(kind => of.charm(kind).name).join("-") }

pub fn pair(of: Pair) -> Text { "{horn(of.upper)} with {horn(of.lower)}" }

pub fn fingers(count: Int) -> Text { count.with_noun("finger", "fingers") }
