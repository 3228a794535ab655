// The wax-print medallion that a trial leaves in the sky.
import math { tau }
import random
import ../rules/horns { Horn, Pair }
import ../rules/morning { Clue }

// One of these is repeated round the rim. Each points upward from the medallion's center.
table Motif | count: Int | outline: Str {
  petal     | 14         | "M-7-34Q-8-43 0-49Q8-43 7-34ZM0-44Q-3.5-40 0-37.5Q3.5-40 0-44Z"
  ray       | 22         | "M-5-34L0-49L5-34ZM5-45.5a1.4 1.4 0 1 0 2.8 0a1.4 1.4 0 1 0-2.8 0Z"
  scallop   | 16         | "M-7-34V-40A7 7 0 0 1 7-40V-34ZM-2.3-41a2.3 2.3 0 1 0 4.6 0a2.3 2.3 0 1 0-4.6 0Z"
  fan       | 12         | "M-5-34L-10.5-45Q0-51 10.5-45L5-34ZM0-45.5L-3-41.5L0-37.5L3-41.5Z"
}

// The ornament comes from the charms alone, and is the same whichever horn is the upper one.
fn ornament_seed(pair: Pair) -> Int {
  (upper, lower) = (horn_number(pair.upper), horn_number(pair.lower))
  min(upper, lower) * 1000 + max(upper, lower)
}

fn horn_number(horn: Horn) -> Int {
  Int(horn.mouth) * 100 + Int(horn.middle) * 10 + Int(horn.bell)
}

fn motif_for(seed: Int) -> Motif {
  var rng = random.new(seed)
  Motif.all[rng.below(Motif.all.size)]
}

// The veins where dye seeps through cracked wax. They wander inward, so none looks like a ring.
fn crackle(seed: Int, layer: Int) -> Text {
  var rng = random.stream(seed, layer), path = ""
  for _ in 0..12 {
    start = rng.float() * tau
    path.add("M{point(49.0, start)}")
    var heading = start + tau / 2.0
    for _ in 0..rng.between(4, 9) {
      heading += (rng.float() - 0.5) * 1.3
      path.add("l{point(3.0 + 5.0 * rng.float(), heading)}")
    }
  }

  path
}

fn point(distance: F64, angle: F64) -> Text {
  "{(distance * angle.cos()).to_fixed(1)} {(distance * angle.sin()).to_fixed(1)}"
}

// The radii of `count` rings, spread evenly over a disc.
pub fn ring_radii(count: Int, disc: F64) -> List<F64> {
  List.filled_by(count, ring => disc * F64(ring + 1) / (F64(count) + 1.0))
}

pub view Medallion(clue: Clue) {
  live seed = ornament_seed(clue.pair)
  live motif = motif_for(@seed)

  <svg class="medallion" viewBox="-50 -50 100 100" aria-hidden="true">
    for i in 0..@motif.count {
      <path
        class="saffron"
        d={@motif.outline}
        transform="rotate({360.0 * F64(i) / F64(@motif.count)})"
      />
    }
    <circle class="indigo" r="35.5"/>
    if clue.rings == 0 { <Lotus/> }
    for i, radius in ring_radii(clue.rings, 35.5) key i {
      <circle class="ring" r={radius} stroke-width={min(3.4, 14.0 / F64(clue.rings))}/>
    }
    <path class="dark-crackle" d={crackle(@seed, 0)}/>
    <path class="pale-crackle" d={crackle(@seed, 1)}/>
  </svg>
}

// Still tea has no rings to print, so it's stamped with a lotus.
view Lotus() {
  <circle class="butter" r="32"/>
  for angle in [-76, 76, -38, 38, 0] {
    <path
      class="lotus"
      d="M0 0Q-15-17 0-33Q15-17 0 0Z"
      transform="translate(0 14) rotate({angle}) scale({1.0 - F64(angle.abs()) / 380.0})"
    />
  }
}
