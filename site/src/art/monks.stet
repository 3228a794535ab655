// The monks at their work. Each is drawn from the ground between his feet, facing right.
import ../rules/horns { Horn, Kind }
import ../sounding { Stance }
import ./sections { SectionShape, section_width }

pub view Player(horn: Horn, stance: Stance, wears_glasses: Bool = false) {
  <g class="player {stance.name}">
    <Stand/>
    <Robes/>
    <g class="head">
      <Head/>
      <circle class="cheek" cx="7" cy="-149" r="5"/>
      if wears_glasses { <path class="glasses" d="M-3-159H6a4.5 4.5 0 1 1 0 1"/> }
    </g>
    <g transform="translate(15 -147) rotate(16) scale(1.25)">
      for kind in Kind.all {
        <g transform="translate({Int(kind) * section_width} 0)">
          <g class="tube {kind.name}" data-charm={horn.charm(kind).name}>
            <SectionShape section={horn.section(kind)}/>
          </g>
        </g>
      }
      if stance == :blowing {
        for wave in 0..3 {
          <path class="wave" d="M304-22q12 22 0 44" style.animation-delay="{wave * -270}ms"/>
        }
      }
    </g>
    <g class="reach">
      <path class="arm" d="M-4-126L15-107L44-133"/>
      <ellipse class="skin" cx="47" cy="-137" rx="7" ry="6.5"/>
    </g>
  </g>
}

// The carved rest that takes the weight of a horn's bell.
view Stand() {
  <g transform="translate(338 0)">
    <ellipse class="shadow" rx="30" ry="4"/>
    <path class="lacquer" d="M-22 0Q-8-10-7-26L-15-42L15-35L7-26Q8-10 22 0H10Q0-18-10 0Z"/>
    <circle class="gilt" cy="-22" r="3.5"/>
  </g>
}

pub view Sweeper() {
  <g class="sweeper">
    <Robes/>
    <g transform="rotate(16 0 -138)"><Head/></g>
    <g class="sweep">
      <path class="handle" d="M14-122L52-30"/>
      <path class="straw" d="M47-35L54-38L80-3Q66 3 50 1Z"/>
      <path class="arm" d="M-4-126L3-98L25-90"/>
      <circle class="skin" cx="27" cy="-90" r="6.5"/>
    </g>
  </g>
}

view Robes() {
  <ellipse class="shadow" rx="36" ry="5"/>
  <path class="boot" d="M-18-8H-4q6 3 6 8H-18ZM7-8H21q9 3 9 8H7Z"/>
  <path class="skirt" d="M-20-88L-27-8Q0-2 26-8L19-88Z"/>
  <path class="fold" d="M-12-56L-15-8M2-52V-6M14-56L17-8"/>
  <path class="neck" d="M-7-148H7V-130H-7Z"/>
  <path class="vest" d="M-17-132Q0-139 13-131Q21-114 19-86H-20Z"/>
  <path
    class="shawl"
    d="M6-137Q15-135 18-122Q25-90 21-56Q-6-44-27-56Q-29-100-19-131L-12-136Q-19-112-13-102Q3-112 6-137Z"
  />
  <path class="fold" d="M13-124Q8-94-21-86M18-102Q8-74-23-70"/>
}

view Head() {
  <path class="skin" d="M-14-157a14.5 15 0 0 1 28.5-5v4l4 6.5l-4 1.5v5q-1 6-9 6Q-12-141-14-157Z"/>
  <path class="stubble" d="M-11-148Q-14-152-14-157a14.5 15 0 0 1 26-10Q2-168 0-160Q-9-162-7-150Z"/>
  <ellipse class="neck" cx="-3" cy="-155" rx="2.6" ry="4"/>
  <path class="line" d="M7.5-158q2.5 2 5 0M7-162.5q3-1.2 6 0"/>
}
