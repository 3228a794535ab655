// How the sections are laid out on the roof, as pairs of horns with a mat for each pair.
import ./horns { Charm, Horn, Kind, Muddle, Pair, Section }

pub type PairCount = Int where 1 <= it <= 3

pub type Roof { pub readonly horns: List<Horn> }
  claim @horns.size == 2 or @horns.size == 4 or @horns.size == 6
  // No section is ever in two horns at once.
  claim every i, a in @horns {
    every j, b in @horns {
      i == j or (a.mouth != b.mouth and a.middle != b.middle and a.bell != b.bell)
    }
  }
  // Only this morning's sections are used, so with the claim above, none can go missing.
  claim every horn in @horns {
    max(Int(horn.mouth), max(Int(horn.middle), Int(horn.bell))) < @horns.size
  }

// The morning starts with a horn of suns, a horn of moons, and so on.
pub fn Roof.new(pair_count: PairCount) -> Roof {
  claim result.pair_count() == pair_count

  Roof {
    horns: Charm.all[..2 * pair_count].map(charm => Horn {
      mouth: charm,
      middle: charm,
      bell: charm,
    }),
  }
}

pub fn Roof.pair_count(self) -> Int { @horns.size / 2 }

pub fn Roof.pair(self, mat: Int) -> Pair {
  require 0 <= mat < @pair_count()

  Pair { upper: @horns[2 * mat], lower: @horns[2 * mat + 1] }
}

pub fn Roof.pairs(self) -> List<Pair> { List.filled_by(@pair_count(), mat => @pair(mat)) }

pub fn Roof.has(self, pair: Pair) -> Bool { @pairs().any(lying => lying.has_same_horns(pair)) }

pub fn Roof.uses(self, charm: Charm) -> Bool { Int(charm) < @horns.size }

pub fn Roof.is_matched(self, muddle: Muddle) -> Bool {
  claim result == every mat in 0..@pair_count() {
    muddle.length(@horns[2 * mat]) == muddle.length(@horns[2 * mat + 1])
  }

  for mat in 0..@pair_count() {
    if muddle.rings(@pair(mat)) > 0 { return false }
  }

  true
}

// Each of the two sections lies where the other did, and every other section lies where it did.
pub spec fn is_swap(before: Roof, after: Roof, kind: Kind, first: Charm, second: Charm) -> Bool {
  after.horns.size == before.horns.size and every i, horn in before.horns {
    every place: Kind {
      (was, now) = (horn.charm(place), after.horns[i].charm(place))
      if place == kind and was == first {
        now == second
      } else if place == kind and was == second {
        now == first
      } else {
        now == was
      }
    }
  }
}

// Has two sections of one kind change places.
pub fn Roof.swap(edit self, kind: Kind, first: Charm, second: Charm) {
  claim @horns.size == old @horns.size
  claim if @uses(first) and @uses(second) {
    is_swap(old self, self, kind, first, second)
  } else {
    identical(self, old self)
  }

  if not @uses(first) or not @uses(second) { return }
  @horns = @horns.map(horn => horn.fitted(kind, exchanged(horn.charm(kind), first, second)))
}

fn exchanged(charm: Charm, first: Charm, second: Charm) -> Charm {
  if charm == first { second } else if charm == second { first } else { charm }
}

// Brings the six sections of `pair` to one mat.
pub fn Roof.lay_out(edit self, mat: Int, pair: Pair) {
  claim @horns.size == old @horns.size

  for kind in Kind.all {
    @swap(kind, @pair(mat).upper.charm(kind), pair.upper.charm(kind))
    @swap(kind, @pair(mat).lower.charm(kind), pair.lower.charm(kind))
  }
}

// The mat that already has the most of `pair`, where laying it out disturbs the least.
pub fn Roof.nearest_mat(self, pair: Pair) -> Int {
  shared = @pairs().map(lying => pair.sections().count(section => lying.has(section)))
  shared.find(shared.max() else 0) else panic("a roof has a mat")
}
