// The cloth of clues in the sky, with a blank for each trial that the tea is still warm enough for.
import ../art/medallion { Medallion }
import ../art/sections { CharmIcon }
import ../asking
import ../game
import ../hand
import ../looking_back
import ../moves
import ../rules/horns { Horn, Kind }
import ../rules/morning { Clue }
import ../told
import ../words

pub view Cloth() {
  <ol
    class="cloth"
    class.finished={told.revealed is not none and game.morning.is_won()}
    aria-label="The cloth of clues"
  >
    for i, clue in told.stamped key i { <li><Panel number={i + 1} clue={clue}/></li> }
    for blank in 0..told.warmth { <li class="blank" aria-hidden="true"></li> }
  </ol>
  if told.stamped.is_empty() and not game.morning.is_over {
    <p class="errand">
      "You’ve muddled the long horns’ sections. Make the two horns of each pair the same length by sunrise."
    </p>
  }
}

table chalk_verdict(fits: Bool?) -> Str {
  some(true)  => ", which fits your chalk"
  some(false) => ", which doesn’t fit your chalk"
  none        => ""
}

view Panel(number: Int, clue: Clue) {
  live fits_chalk = game.chalk.rings(clue.pair).map(rings => rings == clue.rings)
  live is_cited = asking.cites(number - 1)
  live mention = if @is_cited { ". It’s part of his reason" } else { "" }

  <button
    class="panel plain"
    class.framed={@is_cited or looking_back.shows(number - 1)}
    aria-label="{words.medallion(number, clue)}{chalk_verdict(@fits_chalk)}{@mention}"
    data-tip={if not game.morning.is_over { "Lay these two horns out again" }}
    disabled={game.morning.is_over}
    on.click={moves.lay_out([clue.pair])}
  >
    <span class="stamp"><Medallion clue={clue}/></span>
    <strong class="count">{words.rings(clue.rings)}</strong>
    <Charms horn={clue.pair.upper}/>
    <Charms horn={clue.pair.lower}/>
    <span class="numeral">"{number}"</span>
    if @fits_chalk is some(fits) {
      <span class="tick" class.wrong={not fits}>
        if fits { "✓" } else { "✗" }
      </span>
    }
  </button>
}

pub view Charms(horn: Horn) {
  <span class="charms">
    for kind in Kind.all {
      section = horn.section(kind)
      <span class.held={hand.held == section}>
        <CharmIcon charm={section.charm}/>
        if game.chalk.fingers(section) is some(fingers) { <small>"{fingers}"</small> }
      </span>
    }
  </span>
}
