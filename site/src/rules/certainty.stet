// What "fits", "certain" and "sure" mean, for all the claims that use those words, and how the
// teacher judges horns by them, before sunrise and after.
import ./horns { Muddle }
import ./lessons { Lesson, unmatched }
import ./morning { Clue }
import ./reasoning { those_that_fit, winning_roof }
import ./roof { Roof }

// The muddle would have made every medallion on the cloth.
pub spec fn fits(muddle: Muddle, clues: [Clue]) -> Bool {
  every clue in clues { muddle.rings(clue.pair) == clue.rings }
}

// It fits, and doesn't begin matched, since no morning does.
pub spec fn could_be_today(muddle: Muddle, lesson: Lesson, clues: [Clue]) -> Bool {
  fits(muddle, clues) and not Roof(lesson.pair_count).is_matched(muddle)
}

// The horns win in every muddle that fits.
pub spec fn is_certain(roof: Roof, lesson: Lesson, clues: [Clue]) -> Bool {
  roof.pair_count() == lesson.pair_count and every muddle in lesson.muddles() {
    if fits(muddle, clues) { roof.is_matched(muddle) }
  }
}

// They win in every muddle that could be today's. So horns that are certain are sure too.
pub spec fn is_sure(roof: Roof, lesson: Lesson, clues: [Clue]) -> Bool {
  roof.pair_count() == lesson.pair_count and every muddle in lesson.muddles() {
    if could_be_today(muddle, lesson, clues) { roof.is_matched(muddle) }
  }
}

// The most that can be said of some horns. Those that aren't even sure need luck to win.
pub type Certainty = certain | sure | lucky

// A cloth, and the muddles of its lesson that fit it.
pub type Evidence {
  pub readonly lesson: Lesson,
  pub readonly clues: List<Clue>,
  pub readonly left: List<Muddle>,
}
  claim every muddle: Muddle {
    @left.has(muddle) == (@lesson.muddles().has(muddle) and fits(muddle, @clues))
  }

pub fn Evidence.new(lesson: Lesson, clues: [Clue]) -> Evidence {
  claim result.lesson == lesson and result.clues == clues

  Evidence { lesson, clues, left: those_that_fit(lesson.muddles(), clues) }
}

pub fn Evidence.add(edit self, clue: Clue) {
  claim @lesson == old @lesson and @clues == old @clues + [clue]

  @left = those_that_fit(@left, [clue])
  @clues.push(clue)
}

pub fn Evidence.certainty_of(self, roof: Roof) -> Certainty {
  require roof.pair_count() == @lesson.pair_count
  claim (result == :certain) == is_certain(roof, @lesson, @clues)
  claim (result == :lucky) == not is_sure(roof, @lesson, @clues)

  if @left.all(muddle => roof.is_matched(muddle)) { return :certain }
  if unmatched(@lesson, @left).all(muddle => roof.is_matched(muddle)) { :sure } else { :lucky }
}

// Horns that are certain, or failing that sure. Failing both, they match by the true lengths if
// those have been revealed, and otherwise in the first muddle that could be today's.
pub fn Evidence.surest_roof(self, revealed: Muddle?) -> Roof {
  claim result.pair_count() == @lesson.pair_count
  claim if any roof: Roof { is_certain(roof, @lesson, @clues) } {
    is_certain(result, @lesson, @clues)
  }

  claim if any roof: Roof { is_sure(roof, @lesson, @clues) } { is_sure(result, @lesson, @clues) }
  claim is_sure(result, @lesson, @clues) or match revealed {
    some(today) => result.is_matched(today)
    none => any muddle in @lesson.muddles() {
      could_be_today(muddle, @lesson, @clues) and result.is_matched(muddle)
    }
  }

  start = Roof(@lesson.pair_count)
  if winning_roof(start, @left) is some(certain) { return certain }

  candidates = unmatched(@lesson, @left)
  if winning_roof(start, candidates) is some(sure) { return sure }

  supposed = revealed else candidates.first() else panic("today’s muddle fits the clues")
  winning_roof(start, [supposed]) else panic("every muddle can be put right")
}
