// The picture of the roof, and the close view of the tea beside it.
import ../art/bowl { Bowl, SmallBowl }
import ../art/landscape { Censer, Parapet, PrayerFlags, Valley }
import ../art/monks { Player, Sweeper }
import ../art/teacher { Teacher }
import ../game
import ../rules/morning { Clue }
import ../sounding
import ../told
import ../words

// After a reload, the pair that was blown last has to come from the morning itself.
live last_blown: Clue? =
  sounding.note?.clue else game.morning.sunrise_call().last() else game.morning.clues.last()

// The rings stay in the bowl until the next trial, so that they can be counted at leisure.
live rings: Int? = if sounding.stance == :drawing_out { none } else { @last_blown?.rings }
live heat = F64(told.warmth) / F64(game.morning.lesson.trials)

pub view Scene() {
  <div class="scene">
    <Rooftop/>
    <Tea/>
  </div>
}

view Rooftop() {
  live horns = @last_blown?.pair else game.morning.roof.pair(0)
  live is_smiling = @rings == 0

  <svg
    class="roof"
    viewBox="0 0 960 250"
    role="img"
    aria-label="Two monks stand at the long horns, and the teacher {if @is_smiling { "smiles" } else { "watches his tea" }}"
  >
    <Valley is_sunrise={game.morning.is_over}/>
    <PrayerFlags/>
    <g transform="translate(68 0) scale(-1 1)"><PrayerFlags/></g>
    <Parapet/>
    <Censer/>
    <g transform="translate(140 213) scale(-0.8 0.8)"><Sweeper/></g>
    <g transform="translate(300 222)">
      <Player horn={@horns.upper} stance={sounding.stance} wears_glasses/>
    </g>
    <g transform="translate(215 244)"><Player horn={@horns.lower} stance={sounding.stance}/></g>
    <g transform="translate(775 158)"><SmallBowl heat={@heat}/></g>
    <g transform="translate(865 240) scale(1.1)"><Teacher is_smiling={@is_smiling}/></g>
  </svg>
}

view Tea() {
  live reading = @rings.map(count => words.rings(count)) else "waiting for the horns"

  <figure>
    <Bowl
      rings={@rings}
      is_trembling={sounding.stance == :blowing}
      heat={@heat}
      aria-label="The tea: {@reading}"
    />
    <figcaption class="warmth">
      if told.warmth == 0 {
        "The tea is cold"
      } else {
        "Warm for {told.warmth.with_noun("trial", "trials")}"
      }
    </figcaption>
  </figure>
}
