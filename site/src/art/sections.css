.charm { width: 1em; height: 1em; flex: none }
.copper { fill: #c4632f }
.brass { fill: #f0bd4f }
.old-brass { fill: #b9832a }
.gleam { fill: #ffe9c4; opacity: 0.7 }
.shade { fill: #4a1508; opacity: 0.32 }
.chasing { fill: none; stroke: #8a5416; stroke-width: 1.2 }
.throat { fill: #3b160d; stroke: #ffd98a; stroke-width: 2 }
.tag { fill: var(--night); stroke: #f0bd4f; stroke-width: 1.2 }

/* A high-contrast theme may put a light color behind a charm, whose fill shows only on a dark one. */
@media (forced-colors: active) {
  .charm { overflow: visible; stroke: black; stroke-width: 3; stroke-linejoin: round; paint-order: stroke }
}
