// Which hints the teacher gives, from the gentlest to the plainest. He's never shown the true
// lengths, so he can only say what the player could have worked out.
import ./certainty { Certainty, Evidence, could_be_today, fits, is_certain, is_sure }
import ./horns { Charm, Kind, Muddle, Pair }
import ./insights { Fact, Share, facts, is_true_of, patterns }
import ./lessons { Lesson }
import ./morning { Clue, Morning }
import ./reasoning { advise, those_that_fit }
import ./roof { Roof, can_build }

part proofs/hints

pub type Hint =
  | start_anywhere
  // The ways that the last medallion's rings could have been made.
  | patterns(List<List<Share>>)
  | facts(List<Fact>)
  | sound(Pair)
  // Horns to greet the sunrise with.
  | finish(roof: Roof, certainty: Certainty)

// The horns that he points at, if any.
pub fn Hint.pairs(self) -> List<Pair> {
  match self {
    :sound(pair) => [pair]
    :finish(roof, _) => roof.pairs()
    else => []
  }
}

pub fn hints(lesson: Lesson, clues: [Clue]) -> List<Hint> {
  spec is_cold = clues.size >= lesson.trials

  // He never points at horns that the player can't fit together.
  claim every hint in result {
    every pair in hint.pairs() { can_build(pair, lesson.pair_count) }
  }

  // Once the tea is cold, his last hint has horns for every mat, and they stand a chance.
  claim if is_cold and any muddle in lesson.muddles() { could_be_today(muddle, lesson, clues) } {
    result.last() is some(:finish(his, _))
      and his.pair_count() == lesson.pair_count
      and any muddle in lesson.muddles() {
        could_be_today(muddle, lesson, clues) and his.is_matched(muddle)
      }
  }

  // And if any horns are sure, his are.
  claim if is_cold and any roof: Roof { is_sure(roof, lesson, clues) } {
    result.last() is some(:finish(his, _)) and is_sure(his, lesson, clues)
  }

  // He calls his horns certain just if they are, and a guess just if they aren't sure.
  claim every hint in result {
    if hint is :finish(his, certainty) {
      (certainty == :certain) == is_certain(his, lesson, clues)
        and (certainty == :lucky) == not is_sure(his, lesson, clues)
    }
  }

  // Over warm tea he'd sooner ask for a spare trial than offer horns that aren't certain.
  claim every hint in result {
    if hint is :finish(_, certainty) { certainty == :certain or is_cold }
  }

  // Once any horns are certain, he asks for no trial, and offers only such horns.
  claim if any roof: Roof { is_certain(roof, lesson, clues) } {
    result.last() is some(:finish(_, _)) and every hint in result {
      hint is not (:sound(_) | :finish(_, :sure) | :finish(_, :lucky))
    }
  }

  evidence = Evidence(lesson, clues)
  plainest = next_step(evidence, clues.size < lesson.trials)
  latest = clues.last() else return [:start_anywhere, plainest]

  var found: List<Hint> = [:patterns(patterns(evidence.left, latest.pair))]
  news = newest_facts(lesson, clues)
  if not news.is_empty() { found.push(:facts(news)) }
  found.push(plainest)
  found
}

fn next_step(evidence: Evidence, is_warm: Bool) -> Hint {
  if not is_warm {
    roof = evidence.surest_roof(none)
    return :finish(roof, evidence.certainty_of(roof))
  }

  match advise(evidence.lesson, evidence.left) {
    :finish(roof) => :finish(roof, :certain)
    :sound(pair) => :sound(pair)
  }
}

// His hints don't depend on how the horns lie, except that he won't disturb a win that's as sure as
// his own.
pub fn Hint.for_roof(self, lying: Roof, lesson: Lesson, clues: [Clue]) -> Hint {
  require lying.pair_count() == lesson.pair_count
  claim if self is :finish(_, his)
      and (is_certain(lying, lesson, clues) or (his == :sure and is_sure(lying, lesson, clues))) {
    identical(result, Hint.finish(lying, his))
  } else {
    identical(result, self)
  }

  :finish(_, his) = self else return self
  yours = Evidence(lesson, clues).certainty_of(lying)
  if yours == :certain or (yours == :sure and his == :sure) { :finish(lying, his) } else { self }
}

// At most one fact for each kind, which comes from the last clue if it can.
fn newest_facts(lesson: Lesson, clues: [Clue]) -> List<Fact> {
  claim every muddle in lesson.muddles() {
    if fits(muddle, clues) {
      every fact in result { is_true_of(fact, muddle) }
    }
  }

  (muddles, charms) = (lesson.muddles(), Charm.all[..2 * lesson.pair_count])
  obvious = facts(muddles, charms)
  earlier = facts(those_that_fit(muddles, clues[..clues.size - 1]), charms)
  learned = facts(those_that_fit(muddles, clues), charms).filter(fact => not obvious.has(fact))
  Kind.all.filter_map(kind => newest_of_kind(kind, learned, earlier))
}

fn newest_of_kind(kind: Kind, learned: [Fact], earlier: [Fact]) -> Fact? {
  claim if result is some(fact) { learned.has(fact) }

  learned.filter(fact => fact.kind == kind).min_by(fact => (earlier.has(fact), fact.gap))
}
