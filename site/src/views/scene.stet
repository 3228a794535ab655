// The picture of the roof.
import ../art/landscape { Censer, Parapet, PrayerFlags, Valley }
import ../art/monks { Player, Sweeper }
import ../game

pub view Scene() {
  live horns = game.trial?.clue.pair else game.morning.roof.pair(0)

  <div class="scene">
    <svg
      class="roof"
      viewBox="0 0 960 250"
      role="img"
      aria-label="A monastery’s roof, among mountains"
    >
      <Valley is_sunrise={game.morning.is_over}/>
      <PrayerFlags/>
      <Parapet/>
      <Censer/>
      <g transform="translate(150 213) scale(-0.8 0.8)"><Sweeper/></g>
      <g transform="translate(300 222)">
        <Player horn={@horns.upper} stance={game.stance} wears_glasses/>
      </g>
      <g transform="translate(215 244)"><Player horn={@horns.lower} stance={game.stance}/></g>
    </svg>
  </div>
}
