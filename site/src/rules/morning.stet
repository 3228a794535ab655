// One morning's play. Only this module can see the true lengths before sunrise.
import ./horns { Charm, Kind, Muddle, Pair }
import ./lessons { Deck, Lesson }
import ./roof { Roof, can_build, is_swap, leaves_other_mats, leaves_the_rest }

pub data Clue { pair: Pair, rings: Int }

pub type Morning {
  pub readonly lesson: Lesson,
  pub readonly roof: Roof,
  pub readonly clues: List<Clue> = [],
  pub readonly is_over: Bool = false,
  muddle: Muddle,
}
  // Every medallion is true.
  claim every clue in @clues { clue.rings == @muddle.rings(clue.pair) }
  // And its horns can be laid out again.
  claim every clue in @clues { can_build(clue.pair, @lesson.pair_count) }
  claim @clues.size <= @lesson.trials
  // Nobody pays twice for the same two horns.
  claim every later in 0..@clues.size {
    every earlier in 0..later { not @clues[earlier].pair.has_same_horns(@clues[later].pair) }
  }
  claim @roof.pair_count() == @lesson.pair_count
  // The teacher reasons from this list, so what he finds of all that fit the clues is true today.
  claim @lesson.muddles().has(@muddle)
  // A sure win relies on this.
  claim not Roof(@lesson.pair_count).is_matched(@muddle)

pub fn Morning.new(lesson: Lesson, seed: Int) -> Morning {
  claim result.lesson == lesson and result.muddle == lesson.deal(seed)
  claim lesson.muddles().has(result.muddle)
  claim result.roof == Roof(lesson.pair_count)
  claim result.clues.is_empty() and not result.is_over

  // Nobody wins by greeting the sunrise with the horns as they were found.
  spec horns = result.roof.horns
  claim any mat in 0..lesson.pair_count {
    result.muddle.length(horns[2 * mat]) != result.muddle.length(horns[2 * mat + 1])
  }

  Morning { lesson, roof: Roof(lesson.pair_count), muddle: lesson.deal(seed) }
}

pub fn Morning.from_deck(deck: Deck, seed: Int) -> Morning {
  claim identical(result, Morning(deck.lesson, seed))

  Morning { lesson: deck.lesson, roof: Roof(deck.lesson.pair_count), muddle: deck.deal(seed) }
}

pub fn Morning.trials_left(self) -> Int { @lesson.trials - @clues.size }

pub fn rings_heard(clues: [Clue], pair: Pair) -> Int? {
  claim (result is none) == every clue in clues { not clue.pair.has_same_horns(pair) }
  claim if result is some(rings) {
    any clue in clues { clue.pair.has_same_horns(pair) and clue.rings == rings }
  }

  clues.first_where(clue => clue.pair.has_same_horns(pair))?.rings
}

pub fn Morning.swap(edit self, kind: Kind, first: Charm, second: Charm) {
  claim identical(self, Morning { ..old self, roof: @roof })
  claim if old @is_over { identical(self, old self) }
  claim if not @is_over
      and Int(first) < 2 * @lesson.pair_count
      and Int(second) < 2 * @lesson.pair_count {
    is_swap(old @roof, @roof, kind, first, second)
  } else {
    identical(self, old self)
  }

  if not @is_over { @roof.swap(kind, first, second) }
}

pub fn Morning.lay_out(edit self, pair: Pair) {
  claim identical(self, Morning { ..old self, roof: @roof })
  claim if old @is_over { identical(self, old self) }
  spec mat = old @roof.nearest_mat(pair)
  claim if not @is_over and can_build(pair, @lesson.pair_count) { @roof.pair(mat) == pair }
  claim leaves_the_rest(old @roof, @roof, mat, pair)

  // So laying out several pairs in turn, as the last hint does, never undoes an earlier one.
  claim if can_build(pair, @lesson.pair_count) { leaves_other_mats(old @roof, @roof, pair) }

  if not @is_over { @roof.lay_out(@roof.nearest_mat(pair), pair) }
}

// The monks blow the two horns on a mat. That adds a clue if they're new and the tea is warm.
pub fn Morning.sound(edit self, mat: Int) {
  require 0 <= mat < @roof.pair_count()
  spec sounded = old @roof.pair(mat)
  spec is_new = every clue in old @clues { not clue.pair.has_same_horns(sounded) }
  claim identical(self, Morning { ..old self, clues: @clues })
  claim if is_new and not @is_over and old @clues.size < @lesson.trials {
    @clues == old @clues + [Clue { pair: sounded, rings: @muddle.rings(sounded) }]
  } else {
    @clues == old @clues
  }

  pair = @roof.pair(mat)
  if @is_over or @trials_left() == 0 or rings_heard(@clues, pair) is not none { return }
  @clues.push(Clue { pair, rings: @muddle.rings(pair) })
}

pub fn Morning.greet_sunrise(edit self) {
  claim identical(self, Morning { ..old self, is_over: true })

  @is_over = true
}

pub fn Morning.is_won(self) -> Bool {
  // Any arrangement that matches every pair wins, whether or not it was tried, and no other does.
  spec horns = @roof.horns
  spec is_matched = every mat in 0..@lesson.pair_count {
    @muddle.length(horns[2 * mat]) == @muddle.length(horns[2 * mat + 1])
  }

  claim result == (@is_over and is_matched)

  @is_over and @roof.is_matched(@muddle)
}

// The page ends the morning without asking once every pair has been heard to agree.
pub proof fn hearing_every_pair_agree_wins(morning: Morning) {
  require morning.is_over
  require every mat in 0..morning.lesson.pair_count {
    rings_heard(morning.clues, morning.roof.pair(mat)) == 0
  }

  claim morning.is_won()
}

// By daylight, the sections can be measured.
pub fn Morning.revealed(self) -> Muddle? {
  claim result == if @is_over { some(@muddle) } else { none }

  if @is_over { @muddle } else { none }
}

// At sunrise the monks blow each pair in turn, and stop at the first that disagrees.
pub fn Morning.sunrise_call(self) -> List<Clue> {
  claim result.is_empty() == not @is_over
  claim result.size <= @lesson.pair_count
  claim every mat, clue in result {
    clue.pair == @roof.pair(mat) and clue.rings == @muddle.rings(clue.pair)
  }

  claim every mat in 0..result.size - 1 { result[mat].rings == 0 }

  // The last note is left in the bowl, so he smiles at sunrise just when the morning is won.
  claim (result.last()?.rings == 0) == @is_won()
  claim if @is_won() { result.size == @lesson.pair_count }

  if not @is_over { return [] }
  var call = @roof.pairs().map(pair => Clue { pair, rings: @muddle.rings(pair) })
  if call.find_where(clue => clue.rings > 0) is some(sour) { call.truncate(sour + 1) }
  call
}
