// The keyboard's shortcuts.
import widgets/shortcuts { Command, Keys }
import ./game
import ./hand
import ./moves

pub type Shortcut = sound(mat: Int) | put_down

pub live commands: List<Command<Shortcut>> = List.filled_by(
  game.morning.roof.pair_count(),
  mat => sound_command(mat),
) + [Command { id: Shortcut.put_down, label: "Put a section down", keys: "escape" }]

var listener = shortcuts.Listener()

fn sound_command(mat: Int) -> Command<Shortcut> {
  digit = Keys.of("{mat + 1}") else panic("a digit is a key")
  Command { id: :sound(mat), label: "Sound pair {mat + 1}", keys: digit }
}

pub fn press(event: KeyEvent) {
  shortcut = @listener.press(event, @commands) else return
  match shortcut {
    :sound(mat) => moves.sound(mat)
    :put_down => hand.put_down()
  }
}
