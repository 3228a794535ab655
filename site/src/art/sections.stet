// Drawings of the sections and their charms. They're never told a length, so they can't betray one.
import ../rules/horns { Charm, Kind, Section }

// Each charm has its own shape as well as its own color, and fits in a circle of radius 10.
table outline(charm: Charm) -> Str {
  :sun  => "M0-10L2.4-5.8L7-7L5.8-2.4L10 0L5.8 2.4L7 7L2.4 5.8L0 10L-2.4 5.8L-7 7L-5.8 2.4L-10 0L-5.8-2.4L-7-7L-2.4-5.8Z"
  :moon => "M2-9A9 9 0 1 0 8.6 3.4A7.2 7.2 0 0 1 2-9Z"
  :leaf => "M8-8C9 2 4 8-4.5 6.5L-7.5 9.5L-9 8L2-2.5L-6.5 3.5C-8-4-2-8.5 8-8Z"
  :drop => "M0-10C3-5 6.6-1.5 6.6 2.8A6.6 6.6 0 0 1-6.6 2.8C-6.6-1.5-3-5 0-10Z"
  :star => "M0-10.5Q1.6-1.6 10.5 0Q1.6 1.6 0 10.5Q-1.6 1.6-10.5 0Q-1.6-1.6 0-10.5Z"
  :peak => "M-10 7L-2.5-9L2 0L4.5-3L10 7Z"
}

table color(charm: Charm) -> Literal {
  :sun  => "#ffc93c"
  :moon => "#f6f3ea"
  :leaf => "#74d68b"
  :drop => "#6cc4ff"
  :star => "#e3a4ff"
  :peak => "#ff8570"
}

pub view CharmIcon(charm: Charm) {
  <svg class="charm" viewBox="-11 -11 22 22" role="img" aria-label={charm.name}>
    <path d={outline(charm)} fill={color(charm)}/>
  </svg>
}

pub const section_width = 100

// A section is a tube along the x axis, whose radius grows from `narrow` to `wide`.
data Tube { narrow: F64, wide: F64 }

table tube(kind: Kind) -> Tube {
  :mouth  => Tube { narrow: 2.6, wide: 5.5 }
  :middle => Tube { narrow: 6.0, wide: 9.5 }
  :bell   => Tube { narrow: 10.0, wide: 15.0 }
}

// A strip along a tube, between two heights that run from -1 at its top to 1 at its bottom.
fn Tube.strip(self, top: F64, bottom: F64) -> Text {
  "M0 {@narrow * top}L{section_width} {@wide * top}V{@wide * bottom}L0 {@narrow * bottom}Z"
}

pub view SectionShape(section: Section) {
  live body = tube(section.kind)

  <path class="copper" d={@body.strip(-1.0, 1.0)}/>
  <path class="gleam" d={@body.strip(-0.68, -0.38)}/>
  <path class="shade" d={@body.strip(0.42, 1.0)}/>
  match section.kind {
    :mouth => {
      <path class="brass" d="M1-7H4Q6-3 13-3V3Q6 3 4 7H1Z"/>
      <Boss x={22.0} radius={5.5}/>
    }
    :middle => <Boss x={8.0} radius={9.5}/>
    :bell => {
      <Flare/>
      <Boss x={8.0} radius={14.0}/>
    }
  }
  <g transform="translate({section_width / 2} 0)">
    <circle class="tag" r="11.5"/>
    <path d={outline(section.charm)} fill={color(section.charm)} transform="scale(0.8)"/>
  </g>
}

// The brass knob that strengthens a joint.
view Boss(x: F64, radius: F64) {
  <rect class="old-brass" x={x - 8.0} y={-radius * 0.8} width="16" height={radius * 1.6} rx="1.5"/>
  <ellipse class="brass" cx={x} rx="5" ry={radius}/>
  <ellipse class="gleam" cx={x - 1.0} cy={-radius * 0.4} rx="1.6" ry={radius * 0.3}/>
}

view Flare() {
  <path class="brass" d="M66-14Q88-16 97-25V25Q88 16 66 14Z"/>
  <path class="shade" d="M66 6Q88 7 97 11V25Q88 16 66 14Z"/>
  <path class="chasing" d="M70-14V14M74-13q9 4.3 0 8.6q11 4.4 0 8.8q9 4.3 0 8.6M88-18V18"/>
  <ellipse class="throat" cx="97" rx="4" ry="24.5"/>
}
