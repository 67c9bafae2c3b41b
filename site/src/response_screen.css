.response { --lift: 1rem; max-width: none }
.lines { margin: 0; padding: 0; list-style: none }

.save-bar {
  position: sticky;
  bottom: var(--lift);
  order: 1;
  display: flex;
  align-items: center;
  justify-content: space-between;
  gap: 1rem;
  padding: 0.75rem 1rem;
  border: 1px solid var(--border);
  border-radius: var(--radius);
  background: var(--card);
  box-shadow: 0 6px 24px rgb(0 0 0 / 14%);
}

/* A refusal stays in view, just above the button that was pressed. */
.response > :global(.form-error), .stops { position: sticky; bottom: calc(var(--lift) + 4.75rem) }
.response > :global(.form-error) { background: color-mix(in srgb, var(--rating-1) 12%, var(--card)) }
.response:has(> :global(.form-error)) .stops { bottom: calc(var(--lift) + 8.75rem) }

/* So that the browser scrolls a control clear of the bar and a refusal when it gets the focus. */
:global(html):has(.save-bar) { scroll-padding-bottom: min(15rem, 50%) }
:global(html):has(.stops) { scroll-padding-bottom: min(19rem, 50%) }

/* On a phone, the nav is along the bottom. */
@media (width < 48rem) {
  .response { --lift: 4rem }
}
