// The teacher's hints, from the gentlest to the plainest. He's never shown the true lengths, so he
// can only say what the player could have worked out.
import ./certainty { could_be_today, fits, is_certain, is_sure }
import ./horns { Charm, Kind, Muddle, Pair }
import ./insights { Fact, Share, facts, is_true_of, patterns }
import ./lessons { Lesson, unmatched }
import ./morning { Clue, Morning }
import ./reasoning { advise, those_that_fit, winning_roof }
import ./roof { Roof, can_build }

const patterns_told = 3

// `facts` has any that he goes on to tell, and `pairs` any horns that he points at. `needs_promise`
// says that those are sure to win, but only because no morning begins matched.
pub data Hint {
  words: Text,
  facts: List<Fact> = [],
  pairs: List<Pair> = [],
  needs_promise: Bool = false,
}

spec fn would_win(hint: Hint, lesson: Lesson, muddle: Muddle) -> Bool {
  hint.pairs.size == lesson.pair_count and every pair in hint.pairs { muddle.rings(pair) == 0 }
}

pub fn hints(lesson: Lesson, clues: [Clue]) -> List<Hint> {
  // He never points at horns that the player can't fit together.
  claim every hint in result {
    every pair in hint.pairs { can_build(pair, lesson.pair_count) }
  }

  // Once the tea is cold, his last hint has horns for every mat, and they stand a chance.
  claim if clues.size >= lesson.trials
      and any muddle in lesson.muddles() { could_be_today(muddle, lesson, clues) } {
    result.last() is some(plainest) and any muddle in lesson.muddles() {
      could_be_today(muddle, lesson, clues) and would_win(plainest, lesson, muddle)
    }
  }

  // If any horns are a sure win, his are, by the cloth or else by the promise.
  claim if clues.size >= lesson.trials and any roof: Roof { is_sure(roof, lesson, clues) } {
    result.last() is some(plainest)
      and plainest.pairs.size == lesson.pair_count
      and (plainest.needs_promise or any roof: Roof { is_certain(roof, lesson, clues) })
      and every muddle in lesson.muddles() {
        if could_be_today(muddle, lesson, clues) { would_win(plainest, lesson, muddle) }
      }
  }

  // Over warm tea he'd sooner ask for a spare trial.
  claim every hint in result { not hint.needs_promise or clues.size >= lesson.trials }

  muddles = those_that_fit(lesson.muddles(), clues)
  latest = clues.last() else return [
    Hint {
      words: "Start anywhere. Then swap just two sections, sound the pair again, and see how the rings change.",
    },
    next_step(lesson, muddles, true),
  ]

  var found: List<Hint> = [Hint { words: describe_patterns(patterns(muddles, latest.pair)) }]
  news = newest_facts(lesson, clues)
  if not news.is_empty() {
    found.push(Hint { words: "This much is certain.", facts: news })
  }

  found.push(next_step(lesson, muddles, clues.size < lesson.trials))
  found
}

// His hints don't depend on how the horns lie, except that he won't disturb a win that's as sure as
// his own.
pub fn Hint.for_roof(self, roof: Roof, lesson: Lesson, clues: [Clue]) -> Hint {
  require roof.pair_count() == lesson.pair_count
  spec is_kept =
    is_certain(roof, lesson, clues) or (is_sure(roof, lesson, clues) and @needs_promise)
  claim if is_kept and not @pairs.is_empty() {
    result.pairs.size == roof.pair_count()
      and every mat, pair in result.pairs { pair == roof.pair(mat) }
  } else {
    identical(result, self)
  }

  if @pairs.is_empty() { return self }
  var left = those_that_fit(lesson.muddles(), clues)
  if @needs_promise { left = unmatched(lesson, left) }
  always_wins = left.all(muddle => roof.is_matched(muddle))
  if always_wins { Hint { ..self, pairs: roof.pairs() } } else { self }
}

// Over cold tea, if any horns are a sure win, his last hint's can't lose, however the player's lie.
pub proof fn he_misses_no_sure_win(lesson: Lesson, clues: [Clue], lying: Roof, winner: Roof) {
  require clues.size >= lesson.trials and lying.pair_count() == lesson.pair_count
  require is_sure(winner, lesson, clues)
  claim if hints(lesson, clues) returns told {
    told.last() is some(plainest)
      and if plainest.for_roof(lying, lesson, clues) returns shown {
        every muddle in lesson.muddles() {
          if could_be_today(muddle, lesson, clues) { would_win(shown, lesson, muddle) }
        }
      }
  }
}

// And he leaves the player's own sure win alone, unless the cloth makes some horns certain.
pub proof fn he_keeps_a_sure_win(lesson: Lesson, clues: [Clue], lying: Roof) {
  require clues.size >= lesson.trials and is_sure(lying, lesson, clues)
  require every roof: Roof { not is_certain(roof, lesson, clues) }
  claim if hints(lesson, clues) returns told {
    told.last() is some(plainest)
      and if plainest.for_roof(lying, lesson, clues) returns shown {
        shown.pairs.size == lying.pair_count()
          and every mat, pair in shown.pairs { pair == lying.pair(mat) }
      }
  }
}

fn describe_patterns(all: [List<Share>]) -> Text {
  told = all[..min(all.size, patterns_told)].map(pattern => describe_pattern(pattern)).join("; or ")
  if all.size == 1 { return "The last medallion can mean only one thing: {told}." }
  "The last medallion could mean {told}{if all.size > patterns_told { "; and there are other ways" } else { "" }}."
}

pub fn describe_pattern(pattern: [Share]) -> Text {
  if pattern.is_empty() { return "that each section lay beside its twin" }
  var text = ""
  for i, share in pattern {
    if i > 0 {
      text.add(if share.rings > 0 { ", plus " } else { ", less " })
    }

    text.add("{share.rings.abs()} from the {share.kind.plural}")
  }

  text
}

// At most one fact for each kind, which comes from the last clue if it can.
fn newest_facts(lesson: Lesson, clues: [Clue]) -> List<Fact> {
  claim every muddle in lesson.muddles() {
    if fits(muddle, clues) {
      every fact in result { is_true_of(fact, muddle) }
    }
  }

  (muddles, charms) = (lesson.muddles(), Charm.all[..2 * lesson.pair_count])
  obvious = facts(muddles, charms)
  earlier = facts(those_that_fit(muddles, clues[..clues.size - 1]), charms)
  learned = facts(those_that_fit(muddles, clues), charms).filter(fact => not obvious.has(fact))
  Kind.all.filter_map(kind => newest_of_kind(kind, learned, earlier))
}

fn newest_of_kind(kind: Kind, learned: [Fact], earlier: [Fact]) -> Fact? {
  claim if result is some(fact) { learned.has(fact) }

  learned.filter(fact => fact.kind == kind).min_by(fact => (earlier.has(fact), fact.gap))
}

// Whatever he called certain, after any of a morning's trials, is borne out by daylight.
pub proof fn certain_facts_are_borne_out(morning: Morning, measured: Muddle, trials: Int) {
  require morning.revealed() == measured and 1 <= trials <= morning.clues.size
  claim if newest_facts(morning.lesson, morning.clues[..trials]) returns told {
    every fact in told { is_true_of(fact, measured) }
  }
}

pub fn describe_fact(fact: Fact) -> Text {
  gap = if fact.gap == 0 {
    "the same length"
  } else {
    "{fact.gap.with_noun("finger", "fingers")} apart"
  }

  "The {fact.first.name} and {fact.second.name} {fact.kind.plural} are {gap}."
}

spec fn wins_unless_matched(roof: Roof, lesson: Lesson, muddles: [Muddle]) -> Bool {
  roof.pair_count() == lesson.pair_count and every muddle in muddles {
    Roof(lesson.pair_count).is_matched(muddle) or roof.is_matched(muddle)
  }
}

fn next_step(lesson: Lesson, muddles: [Muddle], is_warm: Bool) -> Hint {
  spec as_found = Roof(lesson.pair_count)
  claim if not is_warm and any muddle in muddles { not as_found.is_matched(muddle) } {
    any muddle in muddles {
      not as_found.is_matched(muddle) and would_win(result, lesson, muddle)
    }
  }

  claim if not is_warm and any roof: Roof { wins_unless_matched(roof, lesson, muddles) } {
    result.pairs.size == lesson.pair_count
      and (result.needs_promise or any roof: Roof {
        roof.pair_count() == lesson.pair_count
          and every muddle in muddles { roof.is_matched(muddle) }
      })
      and every muddle in muddles {
        as_found.is_matched(muddle) or would_win(result, lesson, muddle)
      }
  }

  match advise(lesson, muddles) {
    :finish(roof) => Hint {
      words: "The cloth already holds all that you need. There’s a way to match every pair without another trial.",
      pairs: roof.pairs(),
    }
    :sound(pair) if is_warm => Hint {
      words: "Try {pair.name()}. Those two would tell us a good deal.",
      pairs: [pair],
    }
    :sound(_) => best_chance(lesson, muddles)
  }
}

// No morning begins with its pairs matched, so it's no use supposing that this one did.
fn best_chance(lesson: Lesson, muddles: [Muddle]) -> Hint {
  start = Roof(lesson.pair_count)
  left = unmatched(lesson, muddles)
  supposed = left.first() else panic("today’s muddle fits the clues")
  if winning_roof(start, left) is some(sure) {
    return Hint {
      words: "The cloth alone leaves room for doubt. But no morning begins matched, so I can show you a way that’s sure to win.",
      pairs: sure.pairs(),
      needs_promise: true,
    }
  }

  :finish(roof) = advise(lesson, [supposed]) else panic("one muddle leaves no doubt")
  Hint {
    words: "The cloth leaves room for doubt. I can show you a way that fits it, but that’s only a guess.",
    pairs: roof.pairs(),
  }
}
