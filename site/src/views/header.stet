// The title, and the buttons beside it.
import icons { Icon }
import ../audio
import ../game
import ./help { Help }
import ./mornings { Mornings }

pub view Header() {
  var is_choosing = false
  var is_reading_help = false

  <header>
    <h1>"Ripples in the Teacher’s Tea"</h1>
    <button class="ghost which" aria-haspopup="dialog" on.click={@is_choosing = true}>
      "{game.id.lesson.title} · morning {game.id.number}"<Icon name={icons.chevron_down}/>
    </button>
    <button
      class="ghost icon"
      aria-label="Mute the horns"
      data-tip="Mute the horns"
      aria-pressed={audio.is_muted}
      on.click={audio.toggle()}
    >
      <Icon name={if audio.is_muted { icons.volume_x } else { icons.volume_2 }}/>
    </button>
    <button
      class="ghost icon"
      aria-label="How to play"
      data-tip="How to play"
      on.click={@is_reading_help = true}
    >
      <Icon name={icons.circle_help}/>
    </button>
  </header>
  if @is_reading_help { <Help on.close={@is_reading_help = false}/> }
  if @is_choosing {
    <Mornings key={game.id} on.close={@is_choosing = false}/>
  }
}
