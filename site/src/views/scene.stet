// The picture of the roof.
import ../art/landscape { Censer, Parapet, PrayerFlags, Valley }
import ../game

pub view Scene() {
  <div class="scene">
    <svg class="roof" viewBox="0 0 960 250" role="img" aria-label="A monastery’s roof, among mountains">
      <Valley is_sunrise={game.morning.is_over}/>
      <PrayerFlags/>
      <Parapet/>
      <Censer/>
    </svg>
  </div>
}
