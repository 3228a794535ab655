// The chalk beside each section, and what it adds up to.
import ../game
import ../moves
import ../rules/horns { Pair, Section }
import ../told

// After sunrise, the true length takes the guess's place.
pub view ChalkMark(section: Section) {
  live guess = game.chalk.fingers(section).map(fingers => "+{fingers}")

  if told.revealed is some(muddle) {
    <span class="mark measured">"+{muddle.fingers(section)}"</span>
  } else {
    <button
      class="mark plain"
      class.chalked={@guess is not none}
      aria-label="Chalk for the {section.name()}: {@guess else "none"}"
      data-tip="Chalk your guess at its length"
      on.click={moves.advance_chalk(section)}
    >
      {@guess else "?"}
    </button>
  }
}

pub view Totals(pair: Pair) {
  if told.revealed is some(muddle) {
    <small class="totals">
      "Measured: +{muddle.length(pair.upper)} and +{muddle.length(pair.lower)}"
    </small>
  } else if game.chalk.length(pair.upper) is some(upper)
      and game.chalk.length(pair.lower) is some(lower) {
    <small class="totals">"Your chalk: +{upper} and +{lower}"</small>
  }
}
