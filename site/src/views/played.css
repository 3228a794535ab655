h3 { font: 500 1.25rem/1.2 var(--font-heading); letter-spacing: 0; color: var(--butter) }
.played { display: grid; gap: 4px; margin-top: 8px; padding: 0; list-style: none }

button {
  display: grid;
  grid-template-columns: minmax(0, 1fr) auto;
  gap: 0 12px;
  width: 100%;
  padding: 7px 14px;
  border-radius: var(--radius);
  background: #272b63;
  text-align: left;
  white-space: normal;
  overflow-wrap: anywhere;
  cursor: pointer;
}

button[aria-current="true"] { background: var(--accent) }

@media (hover: hover) {
  button:hover { background: var(--accent) }
}

small { grid-column: 1 / -1; color: var(--mist) }
.open { align-self: start; padding: 0 8px; border: 1px solid var(--mist); border-radius: 1em; font-size: 0.8rem }
.won { color: var(--saffron) }
.unfinished { color: var(--wax) }
.lost { font-weight: normal }
