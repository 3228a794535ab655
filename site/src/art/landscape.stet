// The valley and the roof. The scene is 960 by 250, and these run past its sides to fill any
// window.
import random

const west = -1600
const east = 2600

data Peak { x: Int, y: Int, spread: Int }

// The peaks stand aside from the middle of the scene, where the sun comes up.
const peaks = range_of_peaks()

fn range_of_peaks() -> List<Peak> {
  var rng = random.new(7), found = List<Peak>()
  for x in west..east by 125 {
    y = if 440 < x < 640 { rng.between(92, 104) } else { rng.between(18, 78) }
    found.push(Peak { x: x + rng.below(50), y, spread: (175 - y) * rng.between(11, 15) / 10 })
  }

  found.sorted_by(peak => peak.y)
}

pub view Valley(is_sunrise: Bool) {
  <g class="sun" class.risen={is_sunrise}>
    for angle in 0..360 by 15 { <path d="M-5-44L0-64L5-44Z" transform="rotate({angle})"/> }
    <circle r="39"/>
  </g>
  for i, peak in peaks key i { <Mountain peak={peak}/> }
  <path class="foothills" d="M{west} 175V142{"q110-30 220 0t200 0".repeat(10)}V175Z"/>
}

// This is drawn 200 wide and 100 high, from its summit, and then stretched to fit.
view Mountain(peak: Peak) {
  <g transform="translate({peak.x} {peak.y}) scale({F64(peak.spread) / 100.0} {F64(175 - peak.y) / 100.0})">
    <path class="rock" d="M0 0L13 15L21 17L38 40L100 100H-100L-44 42L-33 36L-15 11Z"/>
    <path
      class="snow"
      d="M0 0L13 15L21 17L38 40L23 32L21 46L8 33L-2 48L-12 31L-23 42L-24 30L-33 36L-15 11Z"
    />
    <path class="lee" d="M0 0L-4 20L5 36L-7 60L4 100H-100L-44 42L-33 36L-15 11Z"/>
  </g>
}

pub view Parapet() {
  <rect class="wall" x={west} y="160" width={east - west} height="46"/>
  <rect class="frieze" x={west} y="164" width={east - west} height="17"/>
  <path class="beam-ends" d="M{west} 172.5H{east}"/>
  <rect class="coping" x={west} y="158" width={east - west} height="6"/>
  <rect class="floor" x={west} y="205" width={east - west} height="45"/>
}

const flag_colors: List<Literal> = ["#4a78cf", "#e8e4da", "#c8443c", "#4b9d68", "#ecb732"]

pub view PrayerFlags() {
  <path class="pole" d="M34 158V8"/>
  <path class="finial" d="M34-4q7 10 0 14q-7-4 0-14Z"/>
  <path class="cord" d="M34 14Q-166 140-366 158"/>
  for i in 1..19 {
    // Each flag hangs from a point on the cord's curve.
    along = F64(i) / 21.0
    <g transform="translate({34.0 - 400.0 * along} {14.0 + along * (252.0 - 108.0 * along)}) skewY({-32.0 + 26.0 * along})">
      <rect
        class="flag"
        x="-7"
        width="14"
        height="18"
        fill={flag_colors[i % 5]}
        style.animation-delay="{i * -230}ms"
      />
    </g>
  }
}

// The whitewashed stove where juniper is burned each morning.
pub view Censer() {
  <g transform="translate(22 216)">
    <path class="smoke" d="M0-84q-12-16 0-30t-4-34"/>
    <path
      class="whitewash"
      d="M-24 0V-16H-19Q-28-52-7-62V-76H-10V-81H10V-76H7V-62Q28-52 19-16H24V0Z"
    />
    <path class="hearth" d="M-9-20V-32a9 9 0 0 1 18 0V-20Z"/>
    <path class="finial" d="M-6-20q-2-7 3-10q0 4 2 4q0-6 3-9q7 9 4 15Z"/>
  </g>
}
