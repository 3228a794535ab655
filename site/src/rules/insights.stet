// Small things that follow from the clues, for the teacher to point out. Each function is given
// the muddles that are still possible.
import ./horns { Charm, Kind, Muddle, Pair, Section }

// Two sections of one kind are `gap` fingers apart. Like the tea, this doesn't say which is longer.
pub data Fact { kind: Kind, first: Charm, second: Charm, gap: Int }

pub spec fn is_true_of(fact: Fact, muddle: Muddle) -> Bool {
  first = muddle.fingers(Section { kind: fact.kind, charm: fact.first })
  second = muddle.fingers(Section { kind: fact.kind, charm: fact.second })
  first + fact.gap == second or second + fact.gap == first
}

pub fn difference(muddle: Muddle, kind: Kind, first: Charm, second: Charm) -> Int {
  Int(muddle.fingers(Section { kind, charm: first }))
    - muddle.fingers(Section { kind, charm: second })
}

// The facts about `charms` that all the muddles agree on.
pub fn facts(muddles: [Muddle], charms: [Charm]) -> List<Fact> {
  claim every fact in result {
    every muddle in muddles { is_true_of(fact, muddle) }
  }

  sample = muddles.first() else return []
  all_gaps(sample, charms).filter(
    fact => muddles.all(
      muddle => difference(muddle, fact.kind, fact.first, fact.second).abs() == fact.gap
    )
  )
}

fn all_gaps(muddle: Muddle, charms: [Charm]) -> List<Fact> {
  var gaps = List<Fact>()
  for kind in Kind.all {
    for i, first in charms {
      for second in charms[i + 1..] {
        gaps.push(Fact { kind, first, second, gap: difference(muddle, kind, first, second).abs() })
      }
    }
  }

  gaps
}

// What one kind of section adds to a trial's rings, or takes away from them.
pub data Share { kind: Kind, rings: Int }

// Each way that a pair's rings could have been made up, with its largest share first.
pub fn patterns(muddles: [Muddle], pair: Pair) -> List<List<Share>> {
  var found = List<List<Share>>()
  for muddle in muddles {
    pattern = pattern_in(muddle, pair)
    if not found.has(pattern) { found.push(pattern) }
  }

  found.sorted_by(pattern => pattern.size)
}

fn pattern_in(muddle: Muddle, pair: Pair) -> List<Share> {
  gaps =
    Kind.all.map(kind => difference(muddle, kind, pair.upper.charm(kind), pair.lower.charm(kind)))

  // Count from the longer horn. If they agree, the last gap decides, so mirror images read alike.
  lean = if gaps.sum() != 0 { gaps.sum() } else { gaps.last_where(gap => gap != 0) else 0 }
  shares = Kind.all.map(kind => Share {
    kind,
    rings: if lean < 0 { -gaps[Int(kind)] } else { gaps[Int(kind)] },
  })

  shares.filter(share => share.rings != 0).sorted_by(share => -share.rings)
}
