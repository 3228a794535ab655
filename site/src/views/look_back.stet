// What the teacher makes of the morning, once the sun is up.
import ../art/medallion { Medallion }
import ../art/sections { SectionShape, section_width }
import ../game
import ../looking_back
import ../rules/hindsight { Hindsight }
import ../rules/horns { Horn, Kind, Muddle, Pair }
import ../rules/morning { Clue }
import ../story
import ../told
import ../words
import ./steps { Steps }

pub view LookBack() {
  if looking_back.seen is some(seen) and told.revealed is some(muddle) {
    <section class="look-back" aria-label="Looking back">
      <p class="review">"“{story.review(seen)}”"</p>
      if told.stamped.get(looking_back.place) is some(clue) {
        <Trial clue={clue} seen={seen} muddle={muddle}/>
      }
      if not game.morning.is_won() { <WouldHaveWon seen={seen} muddle={muddle}/> }
    </section>
  }
}

view Trial(clue: Clue, seen: Hindsight, muddle: Muddle) {
  live number = looking_back.place + 1
  live before = seen.counts[@number - 1]
  live after = seen.counts[@number]

  <div class="trial">
    <Steps
      noun="medallion"
      has_earlier={looking_back.can_step(-1)}
      has_later={looking_back.can_step(1)}
      aria-label="The medallions"
      on.step={looking_back.step(value)}
    >
      "{@number} of {told.stamped.size}"
    </Steps>
    <div class="page" role="status">
      <Medallion clue={clue}/>
      <p>
        <b>"Medallion {@number}: {words.rings(clue.rings)}. "</b>
        "{@before.with_commas()} muddles fitted before it, and {@after.with_commas()} after."
        if @before == @after { " It only confirmed what was known." }
      </p>
      <MeasuredPair pair={clue.pair} muddle={muddle}/>
    </div>
  </div>
}

view WouldHaveWon(seen: Hindsight, muddle: Muddle) {
  <div class="winner">
    <p>"“{story.about_other_horns(seen.certainty)} Yours are on the mats, as you left them.”"</p>
    <ul aria-label="Pairs that would have won">
      for mat, pair in seen.winner.pairs() key mat {
        <li><MeasuredPair pair={pair} muddle={muddle}/></li>
      }
    </ul>
  </div>
}

view MeasuredPair(pair: Pair, muddle: Muddle) {
  <div class="measured-pair">
    <MeasuredHorn horn={pair.upper} muddle={muddle}/>
    <MeasuredHorn horn={pair.lower} muddle={muddle}/>
  </div>
}

view MeasuredHorn(horn: Horn, muddle: Muddle) {
  live sections = Kind.all.map(kind => horn.section(kind))
  live lengths = @sections.map(section => "{section.name()} +{muddle.fingers(section)}")
  live total = "total +{muddle.length(horn)}"

  <div class="measured-horn" role="img" aria-label="{@lengths.join(", ")}, {@total}">
    for section in @sections key section.kind {
      <div>
        <svg viewBox="0 -26 {section_width} 52"><SectionShape section={section}/></svg>
        <span class="length">"+{muddle.fingers(section)}"</span>
      </div>
    }
    <span class="total">{@total}</span>
  </div>
}
