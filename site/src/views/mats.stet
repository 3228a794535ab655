// The mats on the roof, where the horns are fitted together.
import ../art/sections { SectionShape, section_width }
import ../asking
import ../game
import ../hand
import ../hinting
import ../moves
import ../rules/horns { Horn, Kind, Pair, Section }
import ../rules/morning { rings_heard }
import ../told
import ../words
import ./carrying { Carried }
import ./chalk_marks { ChalkMark, Totals }

pub view Mats() {
  <div class="mats" on.touchmove={if carrying.is_dragging { event.prevent_default() }}>
    for mat, pair in game.morning.roof.pairs() key mat { <Mat mat={mat} pair={pair}/> }
  </div>
  <Carried/>
}

view Mat(mat: Int, pair: Pair) {
  live heard = told.revealed?.rings(pair) else rings_heard(told.stamped, pair)

  <section class="mat" class.agreed={@heard == 0} aria-label="Pair {mat + 1}">
    <HornRow horn={pair.upper}/>
    <HornRow horn={pair.lower}/>
    <footer>
      <div>
        <p class="heard">
          if @heard is some(count) { {words.rings(count)} } else { "not yet heard" }
        </p>
        <Totals pair={pair}/>
      </div>
      if told.revealed is none {
        <button
          id="ask-pair-{mat}"
          aria-label="Ask about pair {mat + 1}"
          aria-disabled={not asking.can_ask}
          on.click={asking.ask(:pair(pair), "ask-pair-{mat}")}
        >
          "Ask"
        </button>
        <button class="primary" aria-disabled={not moves.can_sound} on.click={moves.sound(mat)}>
          "Sound pair {mat + 1}"
        </button>
      }
    </footer>
  </section>
}

view HornRow(horn: Horn) {
  <div class="horn">
    for kind in Kind.all {
      section = horn.section(kind)
      <div><Piece section={section}/><ChalkMark section={section}/></div>
    }
  </div>
}

view Piece(section: Section) {
  <button
    class="piece plain"
    class.pointed={
      if asking.shown is none { hinting.points_at(section) } else { asking.is_about(section) }
    }
    class.fits={hand.held?.kind == section.kind}
    aria-label={section.name()}
    aria-pressed={hand.held == section}
    disabled={game.morning.is_over}
    on.click={moves.pick(section)}
    on.pointerdown={carrying.press(section, event)}
  >
    // A new key replays the animation of the section being set down.
    <svg key={section.charm} viewBox="0 -26 {section_width} 52" aria-hidden="true">
      <SectionShape section={section}/>
    </svg>
  </button>
}
