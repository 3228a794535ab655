.shadow { fill: #0b0a24; opacity: 0.35 }
.bench { fill: #4b2a22 }
.stitches { stroke: var(--indigo); stroke-width: 4; stroke-dasharray: 4 6 }
.cloak { fill: #8d2532 }
.vest { fill: var(--saffron) }
.fold { fill: none; stroke: #4a101e; stroke-width: 1.5; stroke-linecap: round; opacity: 0.65 }
.beads { fill: none; stroke: #e7c590; stroke-width: 3.4; stroke-linecap: round; stroke-dasharray: 0 4 }
.skin { fill: #c98f66 }
.ear { fill: #b67a52 }
.stubble { fill: #e9e4e0; opacity: 0.6 }
.wrinkle { fill: none; stroke: #8b5638; stroke-width: 0.8; stroke-linecap: round }
.brow { fill: none; stroke: #f3efe9; stroke-width: 2.3; stroke-linecap: round }
.line { fill: none; stroke: #38201c; stroke-width: 1.3; stroke-linecap: round; stroke-linejoin: round }
.pupil { fill: #38201c }
.blush { fill: #d9705c; opacity: 0.5 }
.grin { fill: #fff6e8; stroke: #57231f; stroke-width: 1.2; stroke-linejoin: round }

/* He leans toward the bowl to read it, and sits back when it's still. */
.head { transform: translate(-4px, 2px) rotate(-10deg) scale(1.1); transition: transform 0.6s }
.smiling .head { transform: rotate(4deg) scale(1.1) }
