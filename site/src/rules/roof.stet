// How the sections are laid out on the roof, as pairs of horns with a mat for each pair.
import ./horns { Charm, Horn, Kind, Muddle, Pair, Section }

pub type PairCount = Int where 1 <= it <= 3

pub type Roof { pub readonly horns: List<Horn> }
  claim @horns.size == 2 or @horns.size == 4 or @horns.size == 6
  // No section is ever in two horns at once.
  claim every i, a in @horns {
    every j, b in @horns {
      i == j or (a.mouth != b.mouth and a.middle != b.middle and a.bell != b.bell)
    }
  }
  // Only this morning's sections are used.
  claim every horn in @horns {
    max(Int(horn.mouth), max(Int(horn.middle), Int(horn.bell))) < @horns.size
  }
  // None of them goes missing.
  claim every kind: Kind {
    every charm: Charm {
      Int(charm) >= @horns.size or any horn in @horns { horn.charm(kind) == charm }
    }
  }

// The morning starts with a horn of suns, a horn of moons, and so on.
pub fn Roof.new(pair_count: PairCount) -> Roof {
  claim result.pair_count() == pair_count
  claim every i, horn in result.horns {
    every kind: Kind { Int(horn.charm(kind)) == i }
  }

  Roof {
    horns: Charm.all[..2 * pair_count].map(charm => Horn {
      mouth: charm,
      middle: charm,
      bell: charm,
    }),
  }
}

pub fn Roof.pair_count(self) -> Int { @horns.size / 2 }

pub fn Roof.pair(self, mat: Int) -> Pair {
  require 0 <= mat < @pair_count()
  claim result.upper == @horns[2 * mat] and result.lower == @horns[2 * mat + 1]
  claim can_build(result, @pair_count())

  Pair { upper: @horns[2 * mat], lower: @horns[2 * mat + 1] }
}

pub fn Roof.pairs(self) -> List<Pair> {
  claim result.size == @pair_count()
  claim every mat, pair in result { pair == @pair(mat) }

  List.filled_by(@pair_count(), mat => @pair(mat))
}

pub fn Roof.has(self, pair: Pair) -> Bool { @pairs().any(lying => lying.has_same_horns(pair)) }

pub fn Roof.uses(self, charm: Charm) -> Bool { Int(charm) < @horns.size }

pub fn Roof.is_matched(self, muddle: Muddle) -> Bool {
  claim result == every mat in 0..@pair_count() {
    muddle.length(@horns[2 * mat]) == muddle.length(@horns[2 * mat + 1])
  }

  for mat in 0..@pair_count() {
    if muddle.rings(@pair(mat)) > 0 { return false }
  }

  true
}

// Each of the two sections lies where the other did, and every other section lies where it did.
pub spec fn is_swap(before: Roof, after: Roof, kind: Kind, first: Charm, second: Charm) -> Bool {
  after.horns.size == before.horns.size and every i, horn in before.horns {
    every place: Kind {
      (was, now) = (horn.charm(place), after.horns[i].charm(place))
      if place == kind and was == first {
        now == second
      } else if place == kind and was == second {
        now == first
      } else {
        now == was
      }
    }
  }
}

// Has two sections of one kind change places.
pub fn Roof.swap(edit self, kind: Kind, first: Charm, second: Charm) {
  claim @horns.size == old @horns.size
  claim if @uses(first) and @uses(second) {
    is_swap(old self, self, kind, first, second)
  } else {
    identical(self, old self)
  }

  if not @uses(first) or not @uses(second) { return }
  @horns = @horns.map(horn => horn.fitted(kind, exchanged(horn.charm(kind), first, second)))
}

fn exchanged(charm: Charm, first: Charm, second: Charm) -> Charm {
  if charm == first { second } else if charm == second { first } else { charm }
}

// The two horns have six different sections, all from a morning with this many pairs.
pub spec fn can_build(pair: Pair, pair_count: Int) -> Bool {
  every kind: Kind {
    (upper, lower) = (Int(pair.upper.charm(kind)), Int(pair.lower.charm(kind)))
    upper != lower and max(upper, lower) < 2 * pair_count
  }
}

// Away from `mat`, every section that isn't part of `pair` lies where it did.
pub spec fn leaves_the_rest(before: Roof, after: Roof, mat: Int, pair: Pair) -> Bool {
  after.horns.size == before.horns.size and every i, horn in before.horns {
    every kind: Kind {
      was = horn.charm(kind)
      is_wanted = was == pair.upper.charm(kind) or was == pair.lower.charm(kind)
      i / 2 == mat or is_wanted or after.horns[i].charm(kind) == was
    }
  }
}

// Brings the six sections of `pair` to one mat.
pub fn Roof.lay_out(edit self, mat: Int, pair: Pair) {
  require 0 <= mat < @pair_count()
  claim @horns.size == old @horns.size
  claim if can_build(pair, @pair_count()) { @pair(mat) == pair }
  claim leaves_the_rest(old self, self, mat, pair)

  for done, kind in Kind.all {
    // A swap of one kind leaves the kinds that are done where they were put.
    invariant every earlier: Kind {
      if can_build(pair, @pair_count()) and Int(earlier) < done {
        @horns[2 * mat].charm(earlier) == pair.upper.charm(earlier)
          and @horns[2 * mat + 1].charm(earlier) == pair.lower.charm(earlier)
      }
    }

    @swap(kind, @pair(mat).upper.charm(kind), pair.upper.charm(kind))
    @swap(kind, @pair(mat).lower.charm(kind), pair.lower.charm(kind))
  }
}

pub spec fn share_a_section(one: Pair, other: Pair) -> Bool {
  any kind: Kind {
    (upper, lower) = (one.upper.charm(kind), one.lower.charm(kind))
    upper == other.upper.charm(kind)
      or upper == other.lower.charm(kind)
      or lower == other.upper.charm(kind)
      or lower == other.lower.charm(kind)
  }
}

// Each mat that had none of `pair`'s sections has the horns that it had.
pub spec fn leaves_other_mats(before: Roof, after: Roof, pair: Pair) -> Bool {
  after.horns.size == before.horns.size and every i, horn in before.horns {
    share_a_section(before.pair(i / 2), pair)
      or every kind: Kind { after.horns[i].charm(kind) == horn.charm(kind) }
  }
}

// The mat that already has the most of `pair`, where laying it out disturbs the least.
pub fn Roof.nearest_mat(self, pair: Pair) -> Int {
  claim 0 <= result < @pair_count()
  claim if can_build(pair, @pair_count()) { share_a_section(@pair(result), pair) }

  shared = @pairs().map(lying => pair.sections().count(section => lying.has(section)))

  // Some mat has the upper mouth, so the best mat has at least one section.
  spec mouth = pair.upper.section(:mouth)
  prove pair.sections().has(mouth)
  prove if can_build(pair, @pair_count()) {
    any horn in @horns { horn.charm(:mouth) == pair.upper.mouth }
  }

  prove every i, horn in @horns {
    if horn.has(mouth) { shared[i / 2] > 0 }
  }

  nearest = shared.find(shared.max() else 0) else panic("a roof has a mat")
  prove every section in pair.sections() {
    if @pair(nearest).has(section) { share_a_section(@pair(nearest), pair) }
  }

  nearest
}
