.counsel {
  display: flex;
  flex-wrap: wrap;
  align-items: center;
  justify-content: center;
  gap: 8px 24px;
  min-height: 54px;
  outline: none;
}

.counsel :global(.steps) { align-self: start; margin-top: 9px }
.words { flex: 1 1 420px; font: 1.15rem/1.35 var(--font-heading) }
.words p { display: inline }
/* This keeps a “Why?” from wrapping to the front of the next fact. */
.fact { display: inline-block; margin-block: 2px }

.why {
  display: inline-block;
  min-height: 0;
  padding: 0 10px;
  border-radius: 12px;
  background: var(--secondary);
  color: var(--butter);
  font: 600 0.85rem/24px var(--font-sans);
  cursor: pointer;
}

.why:hover { background: var(--border) }
h2 { display: inline; margin-right: 0.4em; font: inherit; font-weight: 700; color: var(--saffron) }
.answers { display: flex; flex-wrap: wrap; justify-content: center; gap: 8px }

.measures { display: flex; flex-wrap: wrap; justify-content: center; gap: 4px 18px; color: var(--mist); font-size: 0.875rem }
.kind { white-space: nowrap }
.kind b { color: var(--wax); font-weight: 600 }
.kind i { padding: 1px 5px; border-radius: 5px; background: #ffffff14; color: var(--butter); font-style: normal }

/* Room for three lines keeps the mats from jumping about as the words change. */
@media (width < 700px) {
  .counsel :global(.steps) { margin-top: 0 }
  .words { min-height: 3lh; font-size: 1.05rem }
}

/* Without their icons, two of the buttons still share a row. */
@media (width < 360px) {
  .answers :global(svg) { display: none }
}
