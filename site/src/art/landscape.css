.sun { fill: #ffe7a3; transform: translate(545px, 215px) scale(0.5); opacity: 0; transition: transform 3s ease-out, opacity 1s }
.sun.risen { transform: translate(545px, 70px); opacity: 1 }

.rock { fill: color-mix(in oklab, #303c88, #8a78b4 var(--dawn)) }
.snow { fill: color-mix(in oklab, #929fd8, #ffe6cf var(--dawn)) }
.lee { fill: #131a5c; opacity: 0.3 }
.foothills { fill: color-mix(in oklab, #1c2463, #54508f var(--dawn)) }

.wall { fill: color-mix(in oklab, #7f82b4, #f0dcc6 var(--dawn)) }
.whitewash { fill: color-mix(in oklab, #b4b5d8, #fff6e6 var(--dawn)) }
.frieze { fill: color-mix(in oklab, #421a35, #75262c var(--dawn)) }
.beam-ends { stroke: #e6dccf; stroke-width: 6; stroke-linecap: round; stroke-dasharray: 0 17; opacity: 0.75 }
.coping { fill: color-mix(in oklab, #8d8bb5, #d9c0ab var(--dawn)) }
.floor { fill: color-mix(in oklab, #39345f, #87666a var(--dawn)) }

.pole { stroke: #3a2430; stroke-width: 3.5 }
.finial { fill: var(--saffron) }
.cord { fill: none; stroke: #d9d2c599 }
.flag { opacity: 0.9; animation: flutter 1.9s ease-in-out infinite alternate }
.hearth { fill: #34141a }
.smoke { fill: none; stroke: #fff; stroke-width: 7; stroke-linecap: round; opacity: 0.16 }

@keyframes flutter {
  to { transform: skewX(-14deg) }
}
