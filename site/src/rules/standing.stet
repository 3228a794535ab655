// How a morning stands, for its row in the list. Before sunrise this is given nothing of the muddle
// but the cloth, so the list can't be used to try horns without paying in tea.
import ./horns { Muddle }
import ./lessons { Deck }
import ./morning { Clue }
import ./reasoning { possible }
import ./roof { Roof }

pub type Outcome = won | lost | unfinished

// At least `matching` pairs match, and if `is_settled`, no more do.
pub data Standing { outcome: Outcome, trials: Int, matching: Int, is_settled: Bool }

pub fn standing_of(deck: Deck, roof: Roof, clues: [Clue], revealed: Muddle?) -> Standing {
  pairs = roof.pairs()
  if revealed is some(today) {
    return Standing {
      outcome: if roof.is_matched(today) { :won } else { :lost },
      trials: clues.size,
      matching: pairs.count(pair => today.rings(pair) == 0),
      is_settled: true,
    }
  }

  counts =
    possible(deck.muddles(), clues).map(muddle => pairs.count(pair => muddle.rings(pair) == 0))
  fewest = counts.min() else panic("the real muddle fits the cloth")
  Standing {
    outcome: :unfinished,
    trials: clues.size,
    matching: fewest,
    is_settled: counts.all(count => count == fewest),
  }
}
