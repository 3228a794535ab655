// The button that ends the morning. It asks first, unless every pair has been heard to agree.
import icons { Icon }
import widgets/dialog
import ../moves
import ../sounding
import ../told

pub view SunriseButton() {
  <button
    class.primary={told.all_agree or told.warmth == 0}
    aria-disabled={sounding.stance != :resting}
    on.click={call_sunrise()}
  >
    <Icon name={icons.sunrise}/>"Greet the sunrise"
  </button>
}

action call_sunrise() {
  skip if running

  if sounding.stance != :resting { return }
  if not told.all_agree {
    is_confirmed = await dialog.confirm(
      "Greet the sunrise with these horns?",
      detail: "You haven’t heard every pair agree. If they all match you still win, but the morning ends either way.",
      accept: "Blow the horns",
      decline: "Not yet",
    )
    if not is_confirmed { return }
  }

  moves.greet_sunrise()
}
