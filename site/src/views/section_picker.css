.choices { display: flex; flex-wrap: wrap; gap: 4px }
.choices b { width: 100%; font-weight: 600 }
.choices button { flex: 1 1 0; min-width: 0; height: 46px; padding: 0; font-size: 24px }
.choices button[aria-pressed="true"] { background: #f4a81d44; box-shadow: inset 0 0 0 2px var(--saffron) }
