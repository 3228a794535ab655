.look-back {
  display: grid;
  gap: 12px;
  padding: 10px 14px 14px;
  border: 1px solid var(--border);
  border-radius: var(--radius);
  background: var(--card);
}

p { margin: 0; font: 1.05rem/1.3 var(--font-heading) }
b { color: var(--butter) }

.trial { display: flex; flex-wrap: wrap; align-items: center; justify-content: center; gap: 8px 24px }
/* A fixed width keeps the arrows under the finger when the number gains a digit. */
.trial :global(.steps) { width: 10.5rem }
.page { display: grid; flex: 0 1 720px; grid-template-columns: 80px 1fr 300px; align-items: center; gap: 6px 16px }

.winner { display: grid; gap: 8px; padding-top: 10px; border-top: 1px solid var(--border) }
ul { display: flex; flex-wrap: wrap; justify-content: center; gap: 10px; margin: 0; padding: 0; list-style: none }
li { flex: 0 1 320px; margin: 0; padding: 6px 10px 8px; border-radius: 6px; background: var(--floor) }

.measured-pair { width: 100%; max-width: 300px }
.measured-horn { display: grid; grid-template-columns: repeat(3, 1fr) auto; align-items: center }
.measured-horn svg { display: block; width: 100%; height: auto; overflow: visible }
.total { margin-left: 10px; color: var(--butter); font-size: 0.9rem; font-variant-numeric: tabular-nums }

.length {
  position: relative;
  display: block;
  width: 30px;
  margin: -9px auto 0;
  border-radius: 9px;
  background: var(--butter);
  color: var(--night);
  font: 600 0.8rem/18px var(--font-sans);
  text-align: center;
}

@media (width < 700px) {
  .page { grid-template-columns: 64px 1fr }
  .page p { min-height: 3lh; align-content: center }
  .page .measured-pair { grid-column: 1 / -1; justify-self: center }
}
