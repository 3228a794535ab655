// How a morning stands, for its row in the list. Before sunrise this is given nothing of the muddle
// but the cloth, so the list can't be used to try horns without paying in tea.
import ./horns { Muddle }
import ./lessons { Deck }
import ./morning { Clue, Morning }
import ./reasoning { those_that_fit }
import ./roof { Roof }

pub type Outcome = won | lost | unfinished

// At least `matching` pairs match, and if `is_settled`, no more do.
pub data Standing { outcome: Outcome, trials: Int, matching: Int, is_settled: Bool }

spec fn matches_in(muddle: Muddle, roof: Roof) -> Int {
  roof.pairs().count(pair => muddle.length(pair.upper) == muddle.length(pair.lower))
}

pub fn standing_of(deck: Deck, roof: Roof, clues: [Clue], revealed: Muddle?) -> Standing {
  claim result.trials == clues.size

  // Before sunrise, the count is the fewest in any muddle that fits, and is settled if all agree.
  spec left = those_that_fit(deck.lesson.muddles(), clues)
  claim if revealed is none {
    (every muddle in left { result.matching <= matches_in(muddle, roof) })
      and (any muddle in left { result.matching == matches_in(muddle, roof) })
      and result.is_settled == every muddle in left { result.matching == matches_in(muddle, roof) }
  }

  pairs = roof.pairs()
  if revealed is some(today) {
    return Standing {
      outcome: if roof.is_matched(today) { :won } else { :lost },
      trials: clues.size,
      matching: pairs.count(pair => today.rings(pair) == 0),
      is_settled: true,
    }
  }

  counts = those_that_fit(deck.muddles(), clues)
    .map(muddle => pairs.count(pair => muddle.rings(pair) == 0))
  fewest = counts.min() else panic("the real muddle fits the cloth")
  Standing {
    outcome: :unfinished,
    trials: clues.size,
    matching: fewest,
    is_settled: counts.all(count => count == fewest),
  }
}

// A row has the morning's own verdict, and after sunrise its count is the true one.
pub proof fn a_row_has_the_verdict(deck: Deck, morning: Morning) {
  claim if standing_of(deck, morning.roof, morning.clues, morning.revealed()) returns row {
    (row.outcome == :unfinished) == (not morning.is_over)
      and (row.outcome == :won) == morning.is_won()
      and if morning.revealed() is some(today) {
        row.is_settled and row.matching == matches_in(today, morning.roof)
      }
  }
}

// Whatever a row said before sunrise, of any horns and after any trial, is borne out by daylight.
pub proof fn rows_are_borne_out(
  deck: Deck,
  morning: Morning,
  measured: Muddle,
  trials: Int,
  roof: Roof,
) {
  require deck.lesson == morning.lesson
  require morning.revealed() == measured and 0 <= trials <= morning.clues.size
  claim if standing_of(deck, roof, morning.clues[..trials], none) returns row {
    row.matching <= matches_in(measured, roof)
      and if row.is_settled { row.matching == matches_in(measured, roof) }
  }
}
