// What the teacher's hints come to for the player, once `for_roof` has seen how the horns lie.
part of hints

// If the player's horns are certain, any hint that points at horns points at those.
pub proof fn he_keeps_certain_horns(lesson: Lesson, clues: [Clue], lying: Roof, place: Int) {
  require is_certain(lying, lesson, clues)
  claim if hints(lesson, clues) returns told and told.get(place) is some(hint) {
    if hint.for_roof(lying, lesson, clues) returns shown {
      hint.pairs().is_empty() or (shown is :finish(his, _) and identical(his, lying))
    }
  }
}

// Over cold tea, if any horns are sure, so are his last hint's, however the player's lie.
pub proof fn he_misses_no_sure_win(lesson: Lesson, clues: [Clue], lying: Roof, winner: Roof) {
  require clues.size >= lesson.trials and lying.pair_count() == lesson.pair_count
  require is_sure(winner, lesson, clues)
  claim if hints(lesson, clues) returns told {
    told.last() is some(plainest)
      and if plainest.for_roof(lying, lesson, clues) returns shown {
        shown is :finish(his, _) and is_sure(his, lesson, clues)
      }
  }
}

// And he leaves the player's own sure win alone, unless the cloth makes some horns certain.
pub proof fn he_keeps_a_sure_win(lesson: Lesson, clues: [Clue], lying: Roof) {
  require clues.size >= lesson.trials and is_sure(lying, lesson, clues)
  require every roof: Roof { not is_certain(roof, lesson, clues) }
  claim if hints(lesson, clues) returns told {
    told.last() is some(plainest)
      and if plainest.for_roof(lying, lesson, clues) returns shown {
        shown is :finish(his, _) and identical(his, lying)
      }
  }
}

// Whatever he called certain, after any of a morning's trials, is borne out by daylight.
pub proof fn certain_facts_are_borne_out(morning: Morning, measured: Muddle, trials: Int) {
  require morning.revealed() == measured and 1 <= trials <= morning.clues.size
  claim if newest_facts(morning.lesson, morning.clues[..trials]) returns told {
    every fact in told { is_true_of(fact, measured) }
  }
}
