.results { --column-width: 24rem; align-items: start }
.repairs { margin: 0; padding: 0; list-style: none }

.repairs li {
  position: relative;
  display: grid;
  grid-template-columns: 1.75rem minmax(0, 1fr) 3.5rem;
  align-items: center;
  gap: 0.3rem 0.6rem;
  margin: 0;
  padding: 0.6rem 0.5rem;
  border-radius: var(--radius);
}

.repairs small { grid-column: 2 }
.comparison { grid-column: 2 / -1; font-size: 0.875em; font-weight: 550 }
.place { grid-area: 1 / 1 / span 3; color: var(--muted-foreground); font-size: 1.25rem; font-weight: 700 }
.title { --gap: 0.2rem 0.5rem }
.name { color: inherit; font-size: 1.05em; font-weight: 650; overflow-wrap: anywhere }
.score { grid-area: 1 / 3 / span 3; font-size: 1.25rem; font-variant-numeric: tabular-nums; text-align: end }

/* The name's link covers its whole row. */
.repairs .name { text-decoration: none }
.repairs .name::after { content: ""; position: absolute; inset: 0 }
.repairs li:hover { background: color-mix(in srgb, var(--tone) 6%, transparent) }
