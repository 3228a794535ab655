h2 { display: inline; margin-right: 0.4em; font: inherit; font-weight: 700; color: var(--saffron) }
