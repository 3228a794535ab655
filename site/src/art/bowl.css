.bowl { display: block; width: 100%; height: auto; overflow: visible; border-radius: 50%; box-shadow: 0 6px 24px #0009 }
.wood { fill: #6a3720 }
.silver { fill: #dfe2ee }
.beading { fill: none; stroke: #8b8fac; stroke-width: 3.5; stroke-linecap: round; stroke-dasharray: 0 1 }
.tea { fill: #bd8248 }
.depth { fill: #5a2c10; opacity: 0.28 }
.moon { fill: #fff3d6; opacity: 0.6 }
.froth { fill: var(--butter); opacity: 0.45 }
.crest { fill: none; stroke: #ffedc4; stroke-width: 2.6 }
.trough { fill: none; stroke: #7d4620; stroke-width: 4.2; opacity: 0.7 }

.trembling .ripple { animation: spread 0.5s ease-out backwards }
.trembling .ripple circle { animation: tremble 0.11s linear infinite alternate }

.steam { fill: none; stroke: #fff; stroke-linecap: round; opacity: 0.4; animation: steam 2.4s ease-in-out infinite alternate }
.soft { filter: blur(2.5px) }

@keyframes spread {
  from { transform: scale(0.1); opacity: 0 }
}

@keyframes tremble {
  from { transform: scale(0.975, 1.02) }
  to { transform: scale(1.025, 0.98) }
}

@keyframes steam {
  to { transform: translateY(-5px) skewX(-3deg); opacity: 0.2 }
}
