// Works a morning out as a player has to, from the smith's measures and the clues alone.
import ./certainty { fits }
import ./horns { Charm, Horn, Kind, Muddle, Pair }
import ./lessons { Lesson }
import ./morning { Clue }
import ./roof { Roof, can_build, leaves_the_rest, share_a_section }

part proofs/reasoning

// Three sections can differ by at most four fingers each.
const most_rings = 12

pub type Advice = finish(Roof) | sound(Pair)

// The muddles that the clues haven't ruled out.
pub fn those_that_fit(muddles: [Muddle], clues: [Clue]) -> List<Muddle> {
  claim every muddle: Muddle {
    result.has(muddle) == (muddles.has(muddle) and fits(muddle, clues))
  }

  muddles.filter(muddle => clues.all(clue => muddle.rings(clue.pair) == clue.rings))
}

// This ignores how the horns lie now, so the advice holds still while it's being followed.
pub fn advise(lesson: Lesson, muddles: [Muddle]) -> Advice {
  // The advice to finish is never a guess.
  claim if result is :finish(roof) {
    roof.pair_count() == lesson.pair_count and every muddle in muddles { roof.is_matched(muddle) }
  }

  claim if result is :sound(pair) { can_build(pair, lesson.pair_count) }

  start = Roof(lesson.pair_count)
  if winning_roof(start, muddles) is some(roof) { return :finish(roof) }

  var pair = doubtful_pair(start, muddles)
  for _ in 0..2 {
    for kind in Kind.all {
      choices = variations(pair, kind, start.horns)
      pair = choices.min_by(choice => doubt_left(choice, muddles)) else panic("a roof has horns")
    }
  }

  :sound(pair)
}

// `winner` wins in all the muddles, and has the pairs that lie on `roof` before `mat`.
spec fn finishes(winner: Roof, roof: Roof, muddles: [Muddle], mat: Int) -> Bool {
  winner.pair_count() == roof.pair_count()
    and (every muddle in muddles { winner.is_matched(muddle) })
    and every done in 0..roof.pair_count() { done >= mat or lies_on(winner, roof.pair(done)) }
}

spec fn lies_on(roof: Roof, pair: Pair) -> Bool {
  any mat in 0..roof.pair_count() { roof.pair(mat).has_same_horns(pair) }
}

// Looks for an arrangement that wins in all the muddles, leaving the mats before `mat` as they are.
pub fn winning_roof(roof: Roof, muddles: [Muddle], mat: Size = 0) -> Roof? {
  claim if result is some(found) {
    found.pair_count() == roof.pair_count() and every muddle in muddles { found.is_matched(muddle) }
  }

  // It misses none.
  claim if result is none {
    every winner: Roof { not finishes(winner, roof, muddles, mat) }
  }

  if mat >= roof.pair_count() {
    return if muddles.all(muddle => roof.is_matched(muddle)) { roof } else { none }
  }

  pairs = choices_for(roof, mat)
  for tried, pair in pairs {
    invariant every winner: Roof {
      if finishes(winner, roof, muddles, mat) {
        every other in pairs[..tried] { not lies_on(winner, other) }
      }
    }

    if not always_agrees(pair, muddles) { continue }
    var next = roof
    next.lay_out(mat, pair)
    proof laying_goes_on(roof, next, muddles, mat, pair)
    if winning_roof(next, muddles, mat: mat + 1) is some(found) { return found }
  }

  prove every winner: Roof { not finishes(winner, roof, muddles, mat) } by {
    if finishes(winner, roof, muddles, mat) { has_a_choice(winner, roof, muddles, mat) }
  }

  none
}

// `pair` could go on `mat` and leave the earlier mats alone, with its upper mouth where it is.
spec fn is_choice(pair: Pair, roof: Roof, mat: Int) -> Bool {
  can_build(pair, roof.pair_count())
    and pair.upper.mouth == roof.pair(mat).upper.mouth
    and every done in 0..mat { not share_a_section(roof.pair(done), pair) }
}

fn choices_for(roof: Roof, mat: Int) -> List<Pair> {
  require 0 <= mat < roof.pair_count()
  claim every pair: Pair { result.has(pair) == is_choice(pair, roof, mat) }

  lying = roof.pair(mat)
  var pairs: List<Pair> = [lying]
  for done, kind in Kind.all {
    invariant every pair: Pair {
      pairs.has(pair) == (is_choice(pair, roof, mat) and keeps(pair, lying, done))
    }

    spec before = pairs
    pairs = pairs.flat_map(pair => variations(pair, kind, roof.horns[2 * mat..]))
    proof varying_frees_a_kind(before, pairs, roof, mat, kind)

    // The order of the horns doesn't matter, so this mouth may as well stay where it is.
    pairs.retain(pair => pair.upper.mouth == lying.upper.mouth)
  }

  pairs
}

fn always_agrees(pair: Pair, muddles: [Muddle]) -> Bool {
  muddles.all(muddle => muddle.rings(pair) == 0)
}

// A pair that agrees in the first muddle but not in all of them, so hearing it must rule some out.
fn doubtful_pair(start: Roof, muddles: [Muddle]) -> Pair {
  hopeful = winning_roof(start, muddles[..1]) else panic("every muddle can be put right")
  hopeful.pairs().first_where(pair => not always_agrees(pair, muddles))
    else panic("that roof wins in them all")
}

spec fn is_variation(varied: Pair, pair: Pair, kind: Kind, horns: [Horn]) -> Bool {
  any first in horns {
    any second in horns {
      first != second
        and varied.upper == pair.upper.fitted(kind, first.charm(kind))
        and varied.lower == pair.lower.fitted(kind, second.charm(kind))
    }
  }
}

// `pair`, with each choice of two sections of one kind from among `horns`.
fn variations(pair: Pair, kind: Kind, horns: [Horn]) -> List<Pair> {
  claim every varied: Pair {
    result.has(varied) == is_variation(varied, pair, kind, horns)
  }

  var found = List<Pair>()
  for first in horns {
    for second in horns {
      if first == second { continue }
      found.push(Pair {
        upper: pair.upper.fitted(kind, first.charm(kind)),
        lower: pair.lower.fitted(kind, second.charm(kind)),
      })
    }
  }

  found
}

// This is in proportion to how many muddles would be left, on average, after hearing `pair`.
fn doubt_left(pair: Pair, muddles: [Muddle]) -> Int {
  var counts = [0; most_rings + 1]
  for muddle in muddles { counts[muddle.rings(pair)] += 1 }
  counts.sum(count => count * count)
}
