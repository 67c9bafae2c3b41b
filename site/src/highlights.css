.highlights { display: flex; flex-wrap: wrap; gap: 0.75rem }

.highlights > div {
  display: grid;
  flex: 2 1 9rem;
  align-content: start;
  gap: 0.2rem;
  padding: 1rem 1.15rem;
  border-radius: var(--radius);
  background: color-mix(in srgb, var(--tone) 10%, var(--card));
}

.highlights > .leader { --tone: var(--coin); flex: 1 1 18rem; background: var(--deep); color: white }
dt { display: flex; align-items: center; gap: 0.4rem; color: var(--tone); font-weight: 650 }
dd { margin: 0 }
.name { font-size: clamp(1.15rem, 2.4vw, 1.6rem); font-weight: 700; line-height: 1.25; overflow-wrap: anywhere }
.leader .name { font-size: 1.6rem }
