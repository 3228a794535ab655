// The title, and the way to other mornings.
import icons { Icon }
import ../audio
import ../game
import ./mornings { Mornings }

pub view Header() {
  var is_choosing = false

  <header>
    <h1>"Ripples in the Teacher’s Tea"</h1>
    <button class="ghost which" aria-haspopup="dialog" on.click={@is_choosing = true}>
      "{game.id.lesson.title} · morning {game.id.number}"<Icon name={icons.chevron_down}/>
    </button>
    <button
      class="ghost icon"
      aria-label="Mute the horns"
      data-tip="Mute the horns"
      aria-pressed={audio.is_muted}
      on.click={audio.toggle()}
    >
      <Icon name={if audio.is_muted { icons.volume_x } else { icons.volume_2 }}/>
    </button>
  </header>
  if @is_choosing { <Mornings on.close={@is_choosing = false}/> }
}
