.medallion { display: block; width: 100%; height: auto }
.saffron { fill: var(--saffron); fill-rule: evenodd }
.indigo { fill: #121a55 }
.butter { fill: var(--butter) }
.lotus { fill: var(--indigo); stroke: var(--butter); stroke-width: 1.6 }
.ring { fill: none; stroke: var(--butter) }
.dark-crackle { fill: none; stroke: #121a55; stroke-width: 0.7; opacity: 0.85 }
.pale-crackle { fill: none; stroke: var(--wax); stroke-width: 0.45; opacity: 0.4 }
