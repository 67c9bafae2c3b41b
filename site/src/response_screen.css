.response { max-width: none }
.lines { margin: 0; padding: 0; list-style: none }

.save-bar {
  position: sticky;
  bottom: 1rem;
  display: flex;
  align-items: center;
  justify-content: space-between;
  gap: 1rem;
  padding: 0.75rem 1rem;
  border: 1px solid var(--border);
  border-radius: var(--radius);
  background: var(--card);
  box-shadow: 0 6px 24px rgb(0 0 0 / 14%);
}

/* On a phone, the nav is along the bottom. */
@media (width < 48rem) {
  .save-bar { bottom: 4.5rem }
}
