// Two arrows, for going back and forward through hints or medallions.
import icons { Icon }

// At either end an arrow is only dimmed, so that it keeps the keyboard's focus.
pub view Steps(
  noun: Str,
  has_earlier: Bool,
  has_later: Bool,
  on.step: Int,
  children: view(),
  ...div,
) {
  <div class="steps" role="group" ...>
    <button
      class="icon"
      aria-label="Earlier {noun}"
      aria-disabled={not has_earlier}
      on.click={on.step(-1)}
    >
      <Icon name={icons.chevron_left}/>
    </button>
    <span>children()</span>
    <button
      class="icon"
      aria-label="Later {noun}"
      aria-disabled={not has_later}
      on.click={on.step(1)}
    >
      <Icon name={icons.chevron_right}/>
    </button>
  </div>
}
