<svg xmlns="http://www.w3.org/2000/svg" viewBox="-16 -16 32 32">
  <circle r="16" fill="#1b2566"/>
  <g fill="none" stroke="#f4a81d" stroke-width="2.2">
    <circle r="3"/><circle r="7.5"/><circle r="12"/>
  </g>
</svg>
