// How the teacher words his hints. rules/hints.stet chooses them.
import ./rules/certainty { Certainty }
import ./rules/hints { Hint }
import ./rules/insights { Fact, Share }
import ./words

const patterns_told = 3

// A hint's facts come after these words, with a sentence each.
pub fn describe(hint: Hint) -> Text {
  match hint {
    :start_anywhere => "Start anywhere. Then swap just two sections, sound the pair again, and see how the rings change."
    :patterns(all) => describe_patterns(all)
    :facts(_) => "This much is certain."
    :sound(pair) => "Try {pair.name()}. Those two would tell us a good deal."
    :finish(_, certainty) => describe_finish(certainty)
  }
}

table describe_finish(certainty: Certainty) -> Str {
  :certain => "The cloth already holds all that you need. There’s a way to match every pair without another trial."
  :sure    => "The cloth alone leaves room for doubt. But no morning begins matched, so I can show you a way that’s sure to win."
  :lucky   => "The cloth leaves room for doubt. I can show you a way that fits it, but that’s only a guess."
}

fn describe_patterns(all: [List<Share>]) -> Text {
  told = all[..min(all.size, patterns_told)].map(pattern => describe_pattern(pattern)).join("; or ")
  if all.size == 1 { return "The last medallion can mean only one thing: {told}." }
  "The last medallion could mean {told}{if all.size > patterns_told { "; and there are other ways" } else { "" }}."
}

pub fn describe_pattern(pattern: [Share]) -> Text {
  if pattern.is_empty() { return "that each section lay beside its twin" }
  var text = ""
  for i, share in pattern {
    if i > 0 {
      text.add(if share.rings > 0 { ", plus " } else { ", less " })
    }

    text.add("{share.rings.abs()} from the {share.kind.plural}")
  }

  text
}

pub fn describe_fact(fact: Fact) -> Text {
  "The {fact.first.name} and {fact.second.name} {fact.kind.plural} are {words.apart([fact.gap])}."
}
