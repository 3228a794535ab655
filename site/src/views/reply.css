.reply {
  display: grid;
  flex: 1 1 100%;
  grid-template-columns: 1fr auto;
  align-items: start;
  gap: 8px;
  padding: 8px 8px 10px 14px;
  border: 1px solid var(--border);
  border-radius: var(--radius);
  background: var(--card);
  scroll-margin: 8px;
}

p { margin: 0; font: 1rem/1.3 var(--font-heading) }
.reply > p { align-self: center; font-size: 1.15rem; outline: none }
b { color: var(--butter) }

ol {
  display: grid;
  grid-column: 1 / -1;
  grid-template-columns: repeat(auto-fit, minmax(min(100%, 360px), 1fr));
  gap: 10px 24px;
  margin: 0;
  padding: 0;
  list-style: none;
}

li { display: grid; grid-template-columns: 56px 72px 1fr; align-items: center; gap: 2px 10px; margin: 0 }

/* On a phone the charms go under their medallion, to leave room for his words. */
@media (width < 700px) {
  .reply > p { font-size: 1.05rem }
  li { grid-template-columns: 72px 1fr; grid-template-rows: auto 1fr; align-items: start }
  li :global(.medallion) { width: 48px; margin: 0 auto }
  li p { grid-area: 1 / 2 / 3 }
}
