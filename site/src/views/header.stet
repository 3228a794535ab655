// The title, and the way to other mornings.
import icons { Icon }
import ../game
import ./mornings { Mornings }

pub view Header() {
  var is_choosing = false

  <header>
    <h1>"Ripples in the Teacher’s Tea"</h1>
    <button class="ghost which" aria-haspopup="dialog" on.click={@is_choosing = true}>
      "{game.id.lesson.title} · morning {game.id.number}"<Icon name={icons.chevron_down}/>
    </button>
  </header>
  if @is_choosing { <Mornings on.close={@is_choosing = false}/> }
}
