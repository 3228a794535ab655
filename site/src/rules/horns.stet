// The sections, the horns that they make, and what the tea says about two horns.
import json { Json }

pub table Kind | plural: Str {
  mouth        | "mouths"
  middle       | "middles"
  bell         | "bells"
}

// Sections of one kind look alike, so each has a charm tied to it.
pub type Charm = sun | moon | leaf | drop | star | peak

pub data Section { kind: Kind, charm: Charm }

pub fn Section.name(self) -> Text { "{@charm.name} {@kind.name}" }

pub data Horn { mouth: Charm, middle: Charm, bell: Charm }

pub fn Horn.charm(self, kind: Kind) -> Charm {
  // Most claims about where a section lies are worded with this.
  claim result == [@mouth, @middle, @bell][Int(kind)]

  match kind {
    :mouth => @mouth
    :middle => @middle
    :bell => @bell
  }
}

pub fn Horn.name(self) -> Text { "{@mouth.name}-{@middle.name}-{@bell.name}" }

pub fn Horn.section(self, kind: Kind) -> Section { Section { kind, charm: @charm(kind) } }

pub fn Horn.has(self, section: Section) -> Bool { @charm(section.kind) == section.charm }

pub fn Horn.fitted(self, kind: Kind, charm: Charm) -> Horn {
  match kind {
    :mouth => Horn { ..self, mouth: charm }
    :middle => Horn { ..self, middle: charm }
    :bell => Horn { ..self, bell: charm }
  }
}

pub data Pair { upper: Horn, lower: Horn }

pub Kind is Json
pub Charm is Json
pub Section is Json
pub Horn is Json
pub Pair is Json

pub fn Pair.name(self) -> Text { "{@upper.name()} with {@lower.name()}" }

pub fn Pair.flipped(self) -> Pair { Pair { upper: @lower, lower: @upper } }

pub fn Pair.has(self, section: Section) -> Bool { @upper.has(section) or @lower.has(section) }

pub fn Pair.sections(self) -> List<Section> {
  Kind.all.flat_map(kind => [@upper.section(kind), @lower.section(kind)])
}

pub fn Pair.has_same_horns(self, other: Pair) -> Bool { self == other or self == other.flipped() }

// How much longer a section is than the shortest of its kind, in finger widths.
pub type Fingers = Int where 0 <= it <= 4

// The lengths of the sections of one kind, in the order of their charms.
pub type Lengths = [Fingers; 6]

// One way that the sections could have been mixed up, which says how long each of them is.
pub data Muddle { mouths: Lengths, middles: Lengths, bells: Lengths }

pub fn Muddle.fingers(self, section: Section) -> Fingers {
  match section.kind {
    :mouth => @mouths[Int(section.charm)]
    :middle => @middles[Int(section.charm)]
    :bell => @bells[Int(section.charm)]
  }
}

pub fn Muddle.length(self, horn: Horn) -> Int {
  claim result
    == @fingers(horn.section(:mouth))
      + @fingers(horn.section(:middle))
      + @fingers(horn.section(:bell))

  @mouths[Int(horn.mouth)] + @middles[Int(horn.middle)] + @bells[Int(horn.bell)]
}

// The tea shows one ring for each finger of difference.
pub fn Muddle.rings(self, pair: Pair) -> Int {
  claim result >= 0
  claim (result == 0) == (@length(pair.upper) == @length(pair.lower))

  (@length(pair.upper) - @length(pair.lower)).abs()
}

pub proof fn further_apart_makes_more_rings(muddle: Muddle, short: Horn, long: Horn) {
  require muddle.length(short) <= muddle.length(long)
  claim muddle.length(short) + muddle.rings(Pair { upper: short, lower: long })
    == muddle.length(long)
}

// If the two horns' lengths were the other way round, the tea would look just the same.
pub proof fn tea_never_tells_which_is_longer(muddle: Muddle, opposite: Muddle, pair: Pair) {
  require muddle.length(pair.upper) == opposite.length(pair.lower)
  require muddle.length(pair.lower) == opposite.length(pair.upper)
  claim muddle.rings(pair) == opposite.rings(pair)
}

pub proof fn same_horns_make_same_rings(muddle: Muddle, pair: Pair, again: Pair) {
  require pair.has_same_horns(again)
  claim muddle.rings(pair) == muddle.rings(again)
}

// A morning's claims rely on `has_same_horns` to say which trials are repeats.
pub proof fn horns_are_known_either_way_round(first: Horn, second: Horn, other: Pair) {
  spec is_in_order = other.upper == first and other.lower == second
  spec is_reversed = other.upper == second and other.lower == first
  claim Pair { upper: first, lower: second }.has_same_horns(other) == (is_in_order or is_reversed)
}
