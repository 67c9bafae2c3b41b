.welcome {
  display: grid;
  grid-template-columns: repeat(auto-fit, minmax(min(20rem, 100%), 1fr));
  align-content: center;
  gap: 1rem;
  max-width: 51rem;
  min-height: 92dvh;
  margin-inline: auto;
  padding: 1rem;
}

.pitch {
  display: grid;
  align-self: stretch;
  align-content: center;
  gap: 1rem;
  padding: clamp(1.5rem, 4vw, 2.75rem);
  border-radius: calc(2 * var(--radius));
  background: var(--deep);
  color: white;
}

h1, p { margin: 0 }
h1 { font-size: clamp(1.75rem, 4vw, 2.75rem); line-height: 1.1 }
ol { display: grid; gap: 0.5rem; margin: 0; padding: 0 }
li { display: flex; align-items: center; gap: 0.6rem; font-size: 1.1em }
.club, li :global(svg) { color: var(--coin); font-weight: 650 }
