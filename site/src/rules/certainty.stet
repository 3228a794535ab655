// What "fits", "certain" and "sure" mean. The claims say them only by these spec functions.
import ./horns { Muddle }
import ./lessons { Lesson, unmatched }
import ./morning { Clue }
import ./reasoning { winning_roof }
import ./roof { Roof }

// The muddle would have made every medallion on the cloth.
pub spec fn fits(muddle: Muddle, clues: [Clue]) -> Bool {
  every clue in clues { muddle.rings(clue.pair) == clue.rings }
}

// It fits, and doesn't begin matched, since no morning does.
pub spec fn could_be_today(muddle: Muddle, lesson: Lesson, clues: [Clue]) -> Bool {
  fits(muddle, clues) and not Roof(lesson.pair_count).is_matched(muddle)
}

// The horns win in every muddle that fits.
pub spec fn is_certain(roof: Roof, lesson: Lesson, clues: [Clue]) -> Bool {
  roof.pair_count() == lesson.pair_count and every muddle in lesson.muddles() {
    if fits(muddle, clues) { roof.is_matched(muddle) }
  }
}

// They win in every muddle that could be today's. So horns that are certain are sure too.
pub spec fn is_sure(roof: Roof, lesson: Lesson, clues: [Clue]) -> Bool {
  roof.pair_count() == lesson.pair_count and every muddle in lesson.muddles() {
    if could_be_today(muddle, lesson, clues) { roof.is_matched(muddle) }
  }
}

// The most that can be said of some horns. Those that aren't even sure need luck to win.
pub type Certainty = certain | sure | lucky

// Here and below, `left` has the muddles that fit.
pub fn certainty_of(roof: Roof, lesson: Lesson, left: [Muddle]) -> Certainty {
  if left.all(muddle => roof.is_matched(muddle)) { return :certain }
  if unmatched(lesson, left).all(muddle => roof.is_matched(muddle)) { :sure } else { :lucky }
}

// Horns that are certain, or failing that sure. Failing both, they match by the true lengths if
// those have been revealed, and otherwise in the first muddle that could be today's.
pub fn surest_roof(lesson: Lesson, left: [Muddle], revealed: Muddle?) -> Roof {
  start = Roof(lesson.pair_count)
  if winning_roof(start, left) is some(certain) { return certain }

  candidates = unmatched(lesson, left)
  supposed = revealed else candidates.first() else panic("today’s muddle fits the clues")
  winning_roof(start, candidates)
    else winning_roof(start, [supposed])
    else panic("every muddle can be put right")
}
