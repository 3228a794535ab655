.lessons { display: grid; gap: 8px }

.lesson {
  display: grid;
  grid-template-columns: 1fr auto;
  gap: 2px 12px;
  padding: 10px 14px;
  border: 1px solid var(--border);
  border-radius: var(--radius);
  background: #272b63;
  text-align: left;
  white-space: normal;
  cursor: pointer;
}

/* On a touch screen, whatever opens under the last tap would stay lit. */
@media (hover: hover) {
  .lesson:hover { background: #31367a }
}

.lesson[aria-current="true"] { border-color: var(--saffron) }
.lesson strong { font: 600 1.15rem var(--font-heading); color: var(--butter) }
.lesson small { grid-column: 1 / -1; color: var(--mist) }
.wins { color: var(--saffron); font-size: 0.85rem }

form { display: grid; grid-template-columns: minmax(0, 9rem) auto 1fr; align-items: end; gap: 8px }
form button { align-self: end }
form .ghost { justify-self: end }
.field-error { grid-column: 1 / -1 }
