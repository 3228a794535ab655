// Why `winning_roof` misses no arrangement that wins.
part of reasoning

// The mouth that stays on `mat` is in one of a winner's pairs, and no earlier mat has any of that
// pair.
proof fn has_a_choice(winner: Roof, roof: Roof, muddles: [Muddle], mat: Int) {
  require 0 <= mat < roof.pair_count() and finishes(winner, roof, muddles, mat)
  claim any pair: Pair { is_choice(pair, roof, mat) and lies_on(winner, pair) }

  mouth = roof.pair(mat).upper.mouth
  prove any horn in winner.horns { horn.charm(:mouth) == mouth }
  if winner.horns.find_where(horn => horn.mouth == mouth) is some(place) {
    lying = winner.pair(place / 2)
    pair = if place % 2 == 0 { lying } else { lying.flipped() }
    prove lies_on(winner, pair)
    prove every done in 0..mat { not share_a_section(roof.pair(done), pair) }
  }
}

proof fn laying_goes_on(roof: Roof, next: Roof, muddles: [Muddle], mat: Int, pair: Pair) {
  require 0 <= mat < roof.pair_count() and is_choice(pair, roof, mat)
  require leaves_the_rest(roof, next, mat, pair) and next.pair(mat) == pair
  claim every winner: Roof {
    if finishes(winner, roof, muddles, mat) and lies_on(winner, pair) {
      finishes(winner, next, muddles, mat + 1)
    }
  }

  prove every done in 0..mat { next.pair(done) == roof.pair(done) }
}

proof fn varying_frees_a_kind(before: [Pair], after: [Pair], roof: Roof, mat: Int, kind: Kind) {
  require 0 <= mat < roof.pair_count()
  require every pair: Pair {
    before.has(pair) == (is_choice(pair, roof, mat) and keeps(pair, roof.pair(mat), Int(kind)))
  }

  require every varied: Pair {
    after.has(varied)
      == any pair in before { is_variation(varied, pair, kind, roof.horns[2 * mat..]) }
  }

  spec lying = roof.pair(mat)
  claim every varied: Pair {
    if after.has(varied) and varied.upper.mouth == lying.upper.mouth {
      is_choice(varied, roof, mat) and keeps(varied, lying, Int(kind) + 1)
    }
  } by {
    if before.first_where(pair => is_variation(varied, pair, kind, roof.horns[2 * mat..]))
        is some(pair) {
      varied_is_choice(varied, pair, roof, mat, kind)
    }
  }

  claim every varied: Pair {
    if is_choice(varied, roof, mat) and keeps(varied, lying, Int(kind) + 1) { after.has(varied) }
  } by {
    choice_is_varied(varied, roof, mat, kind)
  }
}

// `pair` has the sections of `lying`, apart from those of the first `done` kinds.
spec fn keeps(pair: Pair, lying: Pair, done: Int) -> Bool {
  every kind: Kind {
    Int(kind) < done
      or (pair.upper.charm(kind) == lying.upper.charm(kind)
        and pair.lower.charm(kind) == lying.lower.charm(kind))
  }
}

proof fn varied_is_choice(varied: Pair, pair: Pair, roof: Roof, mat: Int, kind: Kind) {
  require 0 <= mat < roof.pair_count()
  require is_choice(pair, roof, mat) and keeps(pair, roof.pair(mat), Int(kind))
  require is_variation(varied, pair, kind, roof.horns[2 * mat..])
    and varied.upper.mouth == roof.pair(mat).upper.mouth
  claim is_choice(varied, roof, mat) and keeps(varied, roof.pair(mat), Int(kind) + 1)
}

proof fn choice_is_varied(varied: Pair, roof: Roof, mat: Int, kind: Kind) {
  require 0 <= mat < roof.pair_count()
  require is_choice(varied, roof, mat) and keeps(varied, roof.pair(mat), Int(kind) + 1)

  spec lying = roof.pair(mat)
  spec pair = Pair {
    upper: varied.upper.fitted(kind, lying.upper.charm(kind)),
    lower: varied.lower.fitted(kind, lying.lower.charm(kind)),
  }

  claim is_choice(pair, roof, mat) and keeps(pair, lying, Int(kind))
  claim is_variation(varied, pair, kind, roof.horns[2 * mat..])

  lies_further_on(varied, roof, mat, kind, varied.upper.charm(kind))
  lies_further_on(varied, roof, mat, kind, varied.lower.charm(kind))
}

proof fn lies_further_on(pair: Pair, roof: Roof, mat: Int, kind: Kind, charm: Charm) {
  require 0 <= mat < roof.pair_count() and is_choice(pair, roof, mat)
  require charm == pair.upper.charm(kind) or charm == pair.lower.charm(kind)
  claim any horn in roof.horns[2 * mat..] { horn.charm(kind) == charm }

  if roof.horns.find_where(horn => horn.charm(kind) == charm) is some(place) {
    prove share_a_section(roof.pair(place / 2), pair)
  }
}
