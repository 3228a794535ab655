// The teacher's bowl of butter tea. `heat` runs from 1 when it's fresh down to 0 when it's cold.
import ./medallion { ring_radii }

// The bowl as it stands on the parapet, drawn from its foot.
pub view SmallBowl(heat: F64) {
  <g opacity={heat}>
    <path class="steam" d="M-5-22q-6-8 0-15t0-15M6-22q-6-8 0-15t0-15" stroke-width="3"/>
  </g>
  <path class="wood" d="M-18-17Q-16-5-7-3L-9 0H9L7-3Q16-5 18-17Z"/>
  <ellipse class="tea" cy="-17" rx="18" ry="3.5" stroke="#e6e8f2" stroke-width="1.5"/>
}

// The bowl as the teacher sees it, from above. `rings` is none while it waits for the horns.
pub view Bowl(rings: Int?, is_trembling: Bool, heat: F64, ...svg) {
  <svg class="bowl" class.trembling={is_trembling} viewBox="-100 -100 200 200" role="img" ...>
    <circle class="wood" r="99"/>
    <circle class="silver" r="92"/>
    <circle class="beading" r="87.5" pathLength="60"/>
    <circle class="tea" r="82" stroke="#7c7f9c" stroke-width="2"/>
    <path class="depth" d="M-81 0A81 81 0 0 1 62-52A86 86 0 0 0-76 28Q-81 14-81 0Z"/>
    // Only still tea can hold the moon's reflection.
    if rings == 0 {
      <path class="moon" d="M26-44a20 20 0 1 0 17 28a16.5 16.5 0 0 1-17-28Z"/>
    }
    if rings is none { <Froth/> }
    for i, radius in ring_radii(rings else 0, 82.0) key i {
      <g class="ripple" style.animation-delay="{i * 50}ms">
        <circle class="trough" cy="1.5" r={radius}/>
        <circle class="crest" r={radius}/>
      </g>
    }
    <g opacity={heat}>
      <path
        class="steam soft"
        d="M-34-72q-10-11 0-21t0-21M2-80q-10-11 0-21t0-21M36-70q-10-11 0-21t0-21"
        stroke-width="8"
      />
    </g>
  </svg>
}

// Butter clouds the tea until the horns speak. It lies in patches, so that none looks like a ring.
view Froth() {
  <g class="froth">
    <path class="soft" d="M-62-8Q-58-50-14-54Q10-52-2-34Q-30-30-34-4Q-52 14-62-8Z"/>
    <path class="soft" d="M-24 30Q4 34 18 8Q30-18 52-16Q70 6 46 42Q14 68-22 52Q-36 38-24 30Z"/>
    <circle cx="-48" cy="28" r="5"/>
    <circle cx="-8" cy="-6" r="7"/>
    <circle cx="30" cy="-44" r="4"/>
  </g>
}
