// The button that asks for each hint in turn, and then lays out the horns of the last.
import icons { Icon }
import ../hinting
import ../sounding

const double_press_ms = 500.0

// This stays one button as its job changes, so that it keeps the keyboard's focus.
pub view HintButton() {
  var last_click_ms: F64? = none
  live is_last = hinting.shown is not none and not hinting.has_more
  live is_dimmed = sounding.stance != :resting or hinting.is_followed

  fn press(event: PointerEvent) {
    is_by_key = event.click_count == 0
    is_ignored = not is_by_key and is_double(@last_click_ms, event.time_stamp)
    if not is_by_key { @last_click_ms = event.time_stamp }
    if is_ignored or @is_dimmed { return }
    if @is_last { hinting.follow() } else { hinting.ask() }
  }

  <button aria-disabled={@is_dimmed} on.click={press(event)}>
    <Icon name={icons.message_circle}/>
    if @is_last {
      "Lay them out"
    } else if hinting.has_more {
      "Tell me more"
    } else {
      "Ask for a hint"
    }
  </button>
}

// This goes by the clock, so as not to rely on a browser's counting taps as it does clicks.
fn is_double(earlier_ms: F64?, click_ms: F64) -> Bool {
  earlier_ms is some(time) and click_ms - time < double_press_ms
}
