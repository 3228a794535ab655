// The old teacher on his bench, drawn from the ground beneath him. He's watching the bowl on his
// left.

pub view Teacher(is_smiling: Bool) {
  <g class="teacher" class.smiling={is_smiling}>
    <Bench/>
    <path class="cloak" d="M-52-30Q-58-48-36-58Q-36-98-14-108H14Q42-96 42-58Q58-46 52-30Z"/>
    <path class="vest" d="M-20-104L-8-72L10-108Z"/>
    <path
      class="fold"
      d="M18-104Q6-70-16-56M-24-98Q-22-78-12-68M32-84Q26-56 0-50M-40-42Q0-32 42-44"
    />
    <path class="beads" d="M-22-54q-9 26 3 28q10-4 3-28"/>
    <path class="skin" d="M-30-58q6-8 18-4q8-1 10 4q-2 8-15 8q-11 0-13-8Z"/>
    <g transform="translate(-8 -122)">
      <g class="head"><Face is_smiling={is_smiling}/></g>
    </g>
  </g>
}

view Bench() {
  <ellipse class="shadow" rx="70" ry="6"/>
  <path class="bench" d="M-58-20H58V0H46Q44-10 34-10H-34Q-44-10-46 0H-58Z"/>
  <rect class="vest" x="-60" y="-33" width="120" height="14" rx="6"/>
  <path class="stitches" d="M-52-26H54"/>
}

view Face(is_smiling: Bool) {
  <ellipse class="ear" cx="20" cy="2" rx="4.5" ry="8"/>
  <ellipse class="ear" cx="-19" cy="2" rx="3" ry="7"/>
  <path class="skin" d="M-19-4a19.5 20 0 0 1 39 0Q19 20-2 22Q-19 20-19-4Z"/>
  <path class="stubble" d="M-17-13Q-11-24 1-24Q19-23 20-4Q16-4 14-12Q0-22-17-13Z"/>
  <path
    class="wrinkle"
    d="M-10-14.5q8-3 16 0M-8-11.5q6-2 12 0M12 0l3-1M12 2l3 1.5M-10 8q-3 3-2 7M4 8q4 3 3 7"
  />
  <path class="brow" d="M-16.5-3q3-4.5 8.5-4.5M2-7.5q7 0 10 4.5"/>
  <path class="line" d="M-4 0l-2.5 7q3 2 6 0" opacity="0.6"/>
  if is_smiling {
    <circle class="blush" cx="-14" cy="7" r="4"/>
    <circle class="blush" cx="10" cy="7" r="4.5"/>
    <path class="line" d="M-14.5 1.5q3.5-4.5 7 0M2 1.5q4-4.5 8 0"/>
    <path class="grin" d="M-10 11.5q7 2.5 15 0q-2 7-7.5 7t-7.5-7Z"/>
  } else {
    <path class="line" d="M-14.5 1q3-3.5 6.5-.5M2 .5q3.5-3 7 .5M-7.5 13.8q4.5 2.2 9.5 0"/>
    <circle class="pupil" cx="-12" cy="1" r="1.5"/>
    <circle class="pupil" cx="4.5" cy="1" r="1.5"/>
  }
}
