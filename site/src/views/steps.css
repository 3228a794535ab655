.steps { display: flex; align-items: center; justify-content: space-between; gap: 8px; color: var(--mist); font-variant-numeric: tabular-nums }
