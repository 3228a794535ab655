.words { flex: 1 1 420px; font: 1.15rem/1.35 var(--font-heading) }
.words p { display: inline }
/* This keeps a “Why?” from wrapping to the front of the next fact. */
.fact { display: inline-block; margin-block: 2px }

.why {
  display: inline-block;
  min-height: 0;
  padding: 0 10px;
  border-radius: 12px;
  background: var(--secondary);
  color: var(--butter);
  font: 600 0.85rem/24px var(--font-sans);
  cursor: pointer;
}

.why:hover { background: var(--border) }

/* Room for three lines keeps the mats from jumping about as the words change. */
@media (width < 700px) {
  .words { min-height: 3lh; font-size: 1.05rem }
}
