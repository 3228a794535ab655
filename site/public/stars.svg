<svg xmlns="http://www.w3.org/2000/svg" width="730" height="220" stroke="#fbf0d9" stroke-linecap="round">
  <path stroke-width="2.4" opacity="0.75" d="M244 125h0M108 149h0M493 87h0M95 65h0M23 150h0M565 122h0"/>
  <path stroke-width="1.7" opacity="0.55" d="M63 104h0M535 185h0M371 118h0M179 75h0M271 102h0M29 212h0M269 117h0M201 90h0M320 122h0M645 143h0M91 203h0M348 147h0M521 111h0M185 111h0"/>
  <path stroke-width="1.2" opacity="0.4" d="M487 119h0M94 188h0M310 49h0M301 194h0M724 127h0M523 97h0M426 156h0M616 121h0M444 163h0M168 107h0M315 114h0M47 68h0M50 166h0M644 119h0M534 184h0M666 168h0M720 135h0M151 98h0M71 153h0M210 210h0M650 160h0M285 95h0"/>
</svg>
