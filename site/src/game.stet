// The morning that's being played, and what the player can do in it.
import router
import storage
import ./address
import ./hand
import ./rules/chalk { Chalk }
import ./rules/diary { Diary, MorningId, Move, replay }
import ./rules/horns { Muddle, Pair, Section }
import ./rules/lessons { Deck, Lesson }
import ./rules/morning { Clue, Morning, rings_heard }
import ./rules/salvage { read_diary }
import ./rules/standing { Standing, standing_of }
import ./sounding { Trial }

live saved = storage.slot("diary", Diary {}, from_text: read_diary, on.outside_change: catch_up())
pub live diary: Diary = @saved.value
pub live id: MorningId = address.current() else @diary.latest()
live dealt = Morning(@id.lesson, @id.number)
live moves = @diary.entry(@id).moves
pub live morning: Morning = replay(@dealt, @moves)
pub live chalk: Chalk = @diary.entry(@id).chalk

// The moves that the hand and the monks' playing belong to. `moves` runs ahead of them when another
// tab plays on.
var known_moves: List<Move> = []

// A move counts from the moment that it's made, but what it tells isn't shown until the note ends.
pub live stamped: List<Clue> = @morning.clues.filter(
  clue => sounding.stance == :resting or sounding.trial != Trial { clue, is_new: true }
)

pub live revealed: Muddle? = if sounding.stance == :resting { @morning.revealed() } else { none }

// The pair that was blown last, which after a reload has to come from the morning itself.
pub live last_blown: Clue? =
  sounding.trial?.clue else @morning.sunrise_call().last() else @morning.clues.last()

pub live warmth = @morning.lesson.trials - @stamped.size
pub live can_sound = sounding.stance == :resting and @warmth > 0 and not @morning.is_over
pub live all_agree = @morning.roof.pairs().all(pair => rings_heard(@stamped, pair) == 0)

// A win is saved at once, but its lesson keeps its old count until the monks have finished.
var wins_before_sunrise = 0

pub fn wins(lesson: Lesson) -> Int {
  is_waiting = lesson == @id.lesson and @morning.is_over and @revealed is none
  if is_waiting { @wins_before_sunrise } else { @diary.wins(lesson) }
}

live decks = Lesson.all.map(lesson => Deck(lesson))

pub fn standing(kept: MorningId) -> Standing {
  deck = @decks[Int(kept.lesson)]

  // The open morning's row mustn't tell what the monks are still playing.
  if kept == @id { return standing_of(deck, @morning.roof, @stamped, @revealed) }

  left = replay(Morning.from_deck(deck, kept.number), @diary.entry(kept).moves)
  standing_of(deck, left.roof, left.clues, left.revealed())
}

// Once the address names the morning, playing another in a second tab can't take this one away.
task open_morning {
  restart on @id

  settle()
  if address.current() is none { router.replace(address.of(@id)) }
}

fn catch_up() {
  if @moves != @known_moves { settle() }
}

// Drops whatever was going on, because it belonged to a morning that has changed.
fn settle() {
  sounding.stop()
  hand.put_down()
  @known_moves = @moves
}

// A change that's made ends the warning of damage, unless it's the first to meet that damage.
fn save(change: pure fn(edit Diary) -> Bool) -> Bool {
  has_warned = @diary.was_damaged
  @saved.change(it => {
    is_made = change(edit it)
    if is_made and has_warned { it.was_damaged = false }
    is_made
  })
}

// Gives false if another tab has played on unheard. This one then just catches up.
fn make(move: Move) -> Bool {
  (today, seen) = (@id, @moves)
  is_made = save(it => it.add_move(today, seen, move))
  if is_made { @known_moves = @moves }
  is_made
}

pub fn pick(section: Section) {
  if @morning.is_over { return }
  other = hand.take_up(section) else return
  if other != section { _ = make(:swap(section.kind, other.charm, section.charm)) }
}

pub fn lay_out(pairs: [Pair]) {
  hand.put_down()
  for pair in pairs {
    if not make(:lay_out(pair)) { return }
  }
}

pub fn advance_chalk(section: Section) {
  today = @id
  _ = save(it => {
    it.advance_chalk(today, section)
    true
  })
}

pub fn sound(mat: Int) {
  if not @can_sound { return }
  pair = @morning.roof.pair(mat)
  is_new = rings_heard(@morning.clues, pair) is none
  if not make(:sound(mat)) { return }
  rings = rings_heard(@morning.clues, pair) else panic("warm tea gave no answer")
  hand.put_down()
  sounding.perform([Clue { pair, rings }], is_new)
}

pub fn greet_sunrise() {
  if @morning.is_over { return }
  if not make(:greet_sunrise) { return }
  today = @id
  @wins_before_sunrise = @diary.wins(today.lesson)
  if @morning.is_won() { @saved.change(it => it.record_win(today)) }
  hand.put_down()
  sounding.perform(@morning.sunrise_call(), false)
}
