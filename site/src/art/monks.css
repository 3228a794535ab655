.shadow { fill: #0b0a24; opacity: 0.35 }
.boot { fill: #2a1620 }
.skirt { fill: #701d2b }
.shawl { fill: #9a2a36 }
.vest, .gilt { fill: var(--saffron) }
.fold { fill: none; stroke: #4a101e; stroke-width: 1.4; stroke-linecap: round; opacity: 0.6 }
.skin { fill: #cf9468 }
.neck { fill: #b67a52 }
.stubble { fill: #3d2b30; opacity: 0.62 }
.line { fill: none; stroke: #38201c; stroke-width: 1.1; stroke-linecap: round }
.glasses { fill: #ffffff22; stroke: #251a2a; stroke-width: 1.1 }
.arm { fill: none; stroke: #cf9468; stroke-width: 10; stroke-linecap: round; stroke-linejoin: round }
.lacquer { fill: #a02c26; stroke: #e0a53a; stroke-width: 1.2; stroke-linejoin: round }
.handle { stroke: #6b4426; stroke-width: 3.5; stroke-linecap: round }
.straw { fill: #cfa75c }

.cheek { fill: #d9896a; opacity: 0; transition: opacity 0.2s }
.blowing .cheek { opacity: 1 }

/* Between notes, a player lifts his head from the mouthpiece. */
.head { transform-origin: 0 -136px; transform: rotate(-14deg) translateX(-2px); transition: transform 0.25s }
.blowing .head { transform: none }

/* The horn is a telescope, whose mouth and middle slide out of its bell. */
.drawing_out .mouth { --stowed: 130px }
.drawing_out .middle { --stowed: 65px }
.drawing_out .tube { animation: draw-out 0.7s ease-in-out }
.reach { transform-origin: -4px -126px }
.drawing_out .reach { animation: reach 0.7s ease-in-out }

.wave { fill: none; stroke: var(--butter); stroke-width: 2; stroke-linecap: round; animation: wave 0.8s linear infinite }

.sweeper { transform: skewX(-4deg) }
.sweep { transform-origin: -4px -126px; animation: sweep 1.7s ease-in-out infinite alternate }

@keyframes draw-out {
  from { transform: translateX(var(--stowed, 0)) }
}

@keyframes reach {
  from { transform: rotate(16deg) scaleX(1.3) }
}

@keyframes wave {
  to { transform: translateX(44px) scaleY(1.5); opacity: 0 }
}

@keyframes sweep {
  to { transform: rotate(7deg) }
}
