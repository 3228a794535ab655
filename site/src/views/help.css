.help { width: min(38rem, 100vw - 24px) }
h2 { outline: none }
.bowls { display: flex; justify-content: center; gap: 6% }
figure { width: 100px; margin: 0; text-align: center }
figcaption { margin-top: 6px; color: var(--butter); font: 0.95rem var(--font-heading) }
ol { display: grid; gap: 6px; padding-left: 1.3em }
b { color: var(--butter) }
