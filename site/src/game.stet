// The morning that's being played, and what the player can do in it.
import router
import storage
import ./address
import ./hand
import ./rules/chalk { Chalk }
import ./rules/diary { Diary, MorningId, MorningNumber, Move, replay }
import ./rules/horns { Pair, Section }
import ./rules/lessons { Deck }
import ./rules/morning { Clue, Morning, rings_heard }
import ./rules/salvage { read_diary }
import ./sounding { Occasion }
import ./told

live saved = storage.slot("diary", Diary {}, from_text: read_diary, on.outside_change: catch_up())
pub live diary: Diary = @saved.value
pub live id: MorningId = address.current() else @diary.latest()
live dealt = Morning(@id.lesson, @id.number)
live moves = @diary.entry(@id).moves
pub live morning: Morning = replay(@dealt, @moves)
pub live chalk: Chalk = @diary.entry(@id).chalk

// The moves that the hand and the monks' playing belong to. `moves` runs ahead of them when another
// tab plays on.
var known_moves: List<Move> = []

pub live can_sound = sounding.stance == :resting and told.warmth > 0 and not @morning.is_over

// Any morning of the deck's lesson, after the moves that are kept for it.
pub fn as_left(deck: Deck, number: MorningNumber) -> Morning {
  kept = @diary.entry(MorningId { lesson: deck.lesson, number })
  replay(Morning.from_deck(deck, number), kept.moves)
}

// Once the address names the morning, playing another in a second tab can't take this one away.
task open_morning {
  restart on @id

  settle()
  if address.current() is none { router.replace(address.of(@id)) }
}

fn catch_up() {
  if @moves != @known_moves { settle() }
}

// Drops whatever was going on, because it belonged to a morning that has changed.
fn settle() {
  sounding.stop()
  hand.put_down()
  @known_moves = @moves
}

// A change that's made ends the warning of damage, unless it's the first to meet that damage.
fn save(change: pure fn(edit Diary) -> Bool) -> Bool {
  has_warned = @diary.was_damaged
  @saved.change(it => {
    is_made = change(edit it)
    if is_made and has_warned { it.was_damaged = false }
    is_made
  })
}

// Gives false if another tab has played on unheard. This one then just catches up.
fn make(move: Move) -> Bool {
  (today, seen) = (@id, @moves)
  is_made = save(it => it.add_move(today, seen, move))
  if is_made { @known_moves = @moves }
  is_made
}

pub fn pick(section: Section) {
  if @morning.is_over { return }
  other = hand.take_up(section) else return
  if other != section { _ = make(:swap(section.kind, other.charm, section.charm)) }
}

pub fn lay_out(pairs: [Pair]) {
  hand.put_down()
  for pair in pairs {
    if not make(:lay_out(pair)) { return }
  }
}

pub fn advance_chalk(section: Section) {
  today = @id
  _ = save(it => {
    it.advance_chalk(today, section)
    true
  })
}

pub fn sound(mat: Int) {
  if not @can_sound { return }
  pair = @morning.roof.pair(mat)
  occasion: Occasion = if rings_heard(@morning.clues, pair) is none {
    :new_trial
  } else {
    :repeated_trial
  }

  if not make(:sound(mat)) { return }
  rings = rings_heard(@morning.clues, pair) else panic("warm tea gave no answer")
  hand.put_down()
  sounding.perform([Clue { pair, rings }], occasion)
}

pub fn greet_sunrise() {
  if @morning.is_over { return }
  if not make(:greet_sunrise) { return }
  today = @id
  wins_before = told.wins(today.lesson)
  if @morning.is_won() { @saved.change(it => it.record_win(today)) }
  hand.put_down()
  sounding.perform(@morning.sunrise_call(), :sunrise(wins_before))
}
