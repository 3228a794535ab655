// Ways to play a morning, and plain searches to judge the teacher by, which his tests share. These
// use none of his own reasoning, so that they can't share its mistakes.
import random
import ./horns { Charm, Horn, Kind, Muddle, Pair }
import ./morning { Clue, Morning }
import ./roof { PairCount, Roof }

fn horn_named(name: Str) -> Horn {
  charms = name.split('-').list().map(word => Charm.from_name(word) else panic("that's no charm"))
  Horn { mouth: charms[0], middle: charms[1], bell: charms[2] }
}

pub fn pair_named(upper: Str, lower: Str) -> Pair {
  Pair { upper: horn_named(upper), lower: horn_named(lower) }
}

pub fn sound_horns(edit morning: Morning, upper: Str, lower: Str) {
  pair = pair_named(upper, lower)
  morning.lay_out(pair)
  morning.sound(morning.roof.nearest_mat(pair))
}

// Swaps and sounds until there's one more medallion.
pub fn sound_at_random(edit morning: Morning, edit rng: random.Rng) {
  charms = Charm.all[..2 * morning.lesson.pair_count]
  warmth = morning.trials_left()
  while morning.trials_left() == warmth {
    kind = Kind.all[rng.below(3)]
    morning.swap(kind, charms[rng.below(charms.size)], charms[rng.below(charms.size)])
    morning.sound(rng.below(morning.lesson.pair_count))
  }
}

pub fn fitting(all: [Muddle], clues: [Clue]) -> List<Muddle> {
  all.filter(muddle => clues.all(clue => muddle.rings(clue.pair) == clue.rings))
}

pub fn not_matched_at_first(muddles: [Muddle], pair_count: PairCount) -> List<Muddle> {
  pairs = Roof(pair_count).pairs()
  muddles.filter(muddle => pairs.any(pair => muddle.rings(pair) > 0))
}

pub fn gap(muddle: Muddle, kind: Kind, first: Charm, second: Charm) -> Int {
  lengths = [muddle.mouths, muddle.middles, muddle.bells][Int(kind)]
  Int(lengths[Int(first)]) - lengths[Int(second)]
}

// What the mouths, the middles and the bells each add to the rings.
pub type Way = [Int; 3]

// The tea can't tell a way from its opposite, so the greater of the two stands for both.
pub fn either_way_round(way: Way) -> Way {
  if (way[0], way[1], way[2]) < (0, 0, 0) { [-way[0], -way[1], -way[2]] } else { way }
}

pub fn ways_of(pair: Pair, left: [Muddle]) -> Set<Way> {
  (upper, lower) = (pair.upper, pair.lower)
  Set.of(left.map(muddle => either_way_round([
    gap(muddle, :mouth, upper.mouth, lower.mouth),
    gap(muddle, :middle, upper.middle, lower.middle),
    gap(muddle, :bell, upper.bell, lower.bell),
  ])))
}

// Whether the sections that aren't in `used` make pairs that agree in all of `left`.
pub fn can_win_in_all(charms: [Charm], left: [Muddle], used: [Horn]) -> Bool {
  var horns = List<Horn>()
  for mouth in charms.filter(charm => used.all(horn => horn.mouth != charm)) {
    for middle in charms.filter(charm => used.all(horn => horn.middle != charm)) {
      for bell in charms.filter(charm => used.all(horn => horn.bell != charm)) {
        horns.push(Horn { mouth, middle, bell })
      }
    }
  }

  for upper in horns.filter(horn => horn.mouth == horns[0].mouth) {
    for lower in horns {
      if upper.mouth == lower.mouth or upper.middle == lower.middle or upper.bell == lower.bell {
        continue
      }

      if left.all(muddle => muddle.length(upper) == muddle.length(lower))
          and can_win_in_all(charms, left, used + [upper, lower]) {
        return true
      }
    }
  }

  horns.is_empty()
}
