import random
import ./diary { Entry, MorningId, Move }
import ./horns { Charm, Kind, Section }
import ./lessons { Lesson }
import ./roof { Roof }

// Three mornings with every kind of move and some chalk, and two wins, of which one is long past.
fn played(seed: Int) -> Diary {
  var diary = Diary {}, rng = random.new(seed)
  for number in 1..=3 {
    id = MorningId { lesson: Lesson.all[rng.below(4)], number }
    var roof = Roof(id.lesson.pair_count), moves = List<Move>()
    var charms: List<Charm> = Charm.all[..2 * id.lesson.pair_count]
    for _ in 0..=rng.below(2) {
      kind = Kind.all[rng.below(3)]
      rng.shuffle(edit charms)
      roof.swap(kind, charms[0], charms[1])
      mat = rng.below(id.lesson.pair_count)
      moves += [:swap(kind, charms[0], charms[1]), :sound(mat), :lay_out(roof.pair(mat))]
      for _ in 0..rng.below(5) { diary.advance_chalk(id, Section { kind, charm: charms[0] }) }
    }

    if number == 2 { moves.push(:greet_sunrise) }
    for i, move in moves { _ = diary.add_move(id, moves[..i], move) }
  }

  diary.record_win(MorningId { lesson: :first, number: Int.max_value() })
  diary.record_win(diary.entries[1].id)
  diary
}

fn opened(text: Str) -> Diary { read_diary(text) else panic("any text gives a diary") }

fn without(diary: Diary, place: Int) -> Diary {
  Diary { ..diary, entries: diary.entries[..place] + diary.entries[place + 1..], was_damaged: true }
}

// How the page saves a diary, and two ways that an editor might leave it.
type Layout = saved | wins_first | spaced

fn Layout.write(self, diary: Diary) -> Text {
  (entries, won) = (json.encode(diary.entries), json.encode(diary.won))
  match self {
    :saved => json.encode(diary)
    :wins_first => `{"won":` + won + `,"entries":` + entries + `}`
    :spaced => ` { "entries" : ` + entries + ` , "won" : ` + won + ` } `
  }
}

fn Layout.open_with_record(self, diary: Diary, place: Int, record: Str) -> Diary {
  opened(@write(diary).replace(json.encode(diary.entries[place]), record))
}

// What can happen to one character.
type Slip = lost | changed(Char) | added_before(Char) | added_after(Char)

fn Slip.make(self, text: Str, at: Int) -> Text {
  here = text[at..at + 1]
  middle = match self {
    :lost => ""
    :changed(other) => "{other}"
    :added_before(other) => "{other}{here}"
    :added_after(other) => "{here}{other}"
  }

  "{text[..at]}{middle}{text[at + 1..]}"
}

// The text after each slip that could be made at `at` with these characters.
fn slips(text: Str, at: Int, characters: Str) -> List<Text> {
  var all: List<Slip> = [:lost]
  for other in characters.chars {
    all += [:changed(other), :added_before(other), :added_after(other)]
  }

  all.map(slip => slip.make(text, at)).filter(damaged => damaged != text)
}

test "a diary that was saved opens whole, however it's spaced" (seed: Int) {
  diary = each(Diary {}, played(seed))
  expect opened(json.encode(diary)) == diary
  expect opened(json.pretty(json.encode(diary))) == diary
}

test "damage anywhere in a morning's record costs just that morning" (seed: Int) {
  diary = played(seed)
  var rng = random.new(seed)
  place = rng.below(3)
  record = json.encode(diary.entries[place])
  from = rng.below(record.size)
  to = from + 1 + rng.below(record.size - from)
  junk = each("#", `"#`, `#{[`, `]}#`, "é", `#"won":[`, `#"entries":[`)
  for end in [from + 1, to] {
    expect Layout.saved.open_with_record(diary, place, "{record[..from]}{junk}{record[end..]}")
      == without(diary, place)
  }
}

test "losing any one character of a morning's record costs just that morning" {
  diary = played(1)
  (layout, place) = (each(Layout.all), each(0..3))
  record = json.encode(diary.entries[place])
  for at in 0..record.size {
    expect layout.open_with_record(diary, place, Slip.lost.make(record, at))
      == without(diary, place)
  }
}

test "a record that's good JSON is lost too, if it could be replayed only in part" {
  horn = `{"mouth":"sun","middle":"sun","bell":"sun"}`
  other = `{"mouth":"moon","middle":"leaf","bell":"drop"}`
  moves = `[{"sound":1},{"swap":["bell","sun","leaf"]},{"lay_out":{"upper":`
    + horn
    + `,"lower":`
    + other
    + `}}]`
  marks = `[{"section":{"kind":"bell","charm":"drop"},"fingers":3}]`
  record =
    `{"id":{"lesson":"twins","number":9},"moves":` + moves + `,"chalk":{"marks":` + marks + `}}`
  diary = played(1)
  expect not Layout.saved.open_with_record(diary, 1, record).was_damaged

  (good, bad) = each(
    (`"sound":1`, `"juggle":1`),
    (`"sound":1`, `"sound":2`),
    (`"sound":1`, `"sound":-1`),
    (`"sun","leaf"`, `"sun","star"`),
    (`"sun","leaf"`, `"star","leaf"`),
    (`"sun","leaf"`, `"sun","sun"`),
    (`"bell":"drop"`, `"bell":"star"`),
    (`"middle":"leaf"`, `"middle":"sun"`),
    (`"charm":"drop"`, `"charm":"star"`),
    (`"fingers":3`, `"fingers":2`),
    (`"twins"`, `"first"`),
    (`"number":9`, `"number":0`),
  )
  expect Layout.saved.open_with_record(diary, 1, record.replace(good, bad)) == without(diary, 1)
  for part in [moves, marks, record] {
    expect Layout.saved.open_with_record(diary, 1, record.replace(part, "null"))
      == without(diary, 1)
  }
}

test "what's left of a record is never taken for a win" {
  diary = played(1)
  (layout, place) = (each(Layout.all), each(0..3))
  entry = diary.entries[place]
  text = layout.write(diary).replace(json.encode(entry), json.encode(entry.id))
  expect opened(text) == without(diary, place)
  expect opened(json.pretty(text)) == without(diary, place)
}

test "of two records for one morning, the first stands" {
  diary = played(1)
  expect Layout.saved.open_with_record(diary, 2, json.encode(Entry { id: diary.entries[0].id }))
    == without(diary, 2)
}

test "damage to a win costs just that win" {
  diary = played(1)
  (text, win) = (each(Layout.all).write(diary), json.encode(diary.won[0]))
  for at in 0..win.size {
    damaged = text.replace(win, Slip.changed('#').make(win, at))
    expect opened(damaged) == Diary { ..diary, won: diary.won[1..], was_damaged: true }
  }
}

test "a diary that's cut short keeps all that came before the cut" {
  diary = played(1)
  text = json.encode(diary)
  for size in 0..text.size {
    (records, wins) = text[..size].cut_text(`"won"`)
    expect opened(text[..size]) == Diary {
      entries: diary.entries.filter(entry => records.contains(json.encode(entry))),
      won: diary.won.filter(id => wins?.contains(json.encode(id)) == true),
      was_damaged: true,
    }
  }
}

// The text with a "~" for each byte of these records.
fn blank_out(text: Str, entries: [Entry], won: [MorningId]) -> Text {
  var rest: Text = text
  for record in entries.map(entry => json.encode(entry)) + won.map(id => json.encode(id)) {
    rest = rest.replace(record, "~".repeat(record.size))
  }

  rest
}

const awkward = `{}[]",:\ 0é`

test "one wrong character between the records costs nothing, and adds nothing" (seed: Int) {
  set_time_limit(120s)
  full = played(seed)
  var rng = random.new(seed)
  diary = Diary { entries: full.entries[rng.below(4)..], won: full.won[rng.below(3)..] }
  text = Layout.all[rng.below(3)].write(diary)
  for at, byte in blank_out(text, diary.entries, diary.won).bytes {
    if byte == '~' { continue }
    for damaged in slips(text, at, "{awkward}{Char(u8(rng.below(128)))}") {
      was_damaged = json.try_decode<json.Tree>(damaged) != json.try_decode<json.Tree>(text)
      expect (damaged, opened(damaged)) == (damaged, Diary { ..diary, was_damaged })
    }
  }
}

test "one wrong character anywhere costs no win whose own record is intact" {
  set_time_limit(120s)
  diary = played(1)
  text = each(Layout.all).write(diary)
  without_entries = blank_out(text, diary.entries, [])
  for at in 0..text.size {
    intact = diary.won.filter(id => blank_out(without_entries, [], [id])[at] == without_entries[at])
    for damaged in slips(text, at, awkward) {
      won = opened(damaged).won
      expect (damaged, intact.filter(id => won.has(id))) == (damaged, intact)
      expect won.size <= diary.won.size
    }
  }
}
