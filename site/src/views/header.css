header { display: flex; flex-wrap: wrap; align-items: center; gap: 0 4px; max-width: 1288px; margin: 0 auto; padding: 6px 0 }
h1 { margin: 0 auto 0 0; font: italic 500 1.55rem/1.4 var(--font-heading); letter-spacing: 0; color: var(--butter) }
button { color: var(--wax) }

@media (width < 700px) {
  h1 { font-size: min(1.3rem, 5.4vw) }
  .which { order: 1; width: 100% }
}
