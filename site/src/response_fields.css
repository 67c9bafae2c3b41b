.line {
  display: grid;
  grid-template: "title ratings points" / minmax(0, 1fr) 24rem auto;
  align-items: center;
  gap: 0.6rem 2rem;
  padding-block: 0.85rem;
  border-bottom: 1px solid var(--border);
}

.line-title { grid-area: title; display: grid; justify-items: start; overflow-wrap: anywhere }
.line-title strong { font-size: 1.1em }

.ratings { grid-area: ratings; display: grid; grid-template-columns: repeat(6, 1fr); gap: 0.3rem }
.ratings b { font-size: 1.05rem; color: var(--tone) }
.ratings input { position: absolute; inset: 0; width: 100%; height: 100%; margin: 0; opacity: 0; cursor: pointer }

.ratings label {
  position: relative;
  display: flex;
  flex-direction: column;
  align-items: center;
  justify-content: center;
  gap: 0;
  width: auto;
  min-height: 3rem;
  padding-inline: 0.5rem;
  border: 1px solid var(--border);
  border-radius: 0.5rem;
  background: var(--card);
  font-size: 0.75rem;
  line-height: 1.2;
  text-align: center;
}

.ratings label:hover { border-color: var(--tone, var(--muted-foreground)) }
.ratings label:has(:focus-visible) { outline: 2px solid var(--ring); outline-offset: 2px }
.ratings label:has(:checked) { border-color: transparent; background: var(--tone); color: var(--background) }
.ratings label:has(:checked) b { color: inherit }
.ratings .unused:has(:checked) { border-color: var(--muted-foreground); background: var(--muted); color: inherit }

.stepper { grid-area: points; display: grid; grid-template-columns: repeat(4, auto); align-items: center; gap: 0.3rem }
.stepper input { width: 3rem; padding-inline: 0; font-weight: 700; text-align: center }
.stepper.spent input { border-color: var(--coin); background: color-mix(in srgb, var(--coin) 25%, var(--card)) }

/* Stet puts a message right after its field, which would break up the row. */
:is(.ratings, .stepper) > :global(:not(label, button, input, .muted)) { order: 1; grid-column: 1 / -1; contain: inline-size }

.purse { display: grid; flex: 1; gap: 0.35rem; max-width: 28rem }
.coins { display: grid; grid-template-columns: repeat(20, 1fr); gap: 1% }
.coins span { aspect-ratio: 1; border-radius: 50%; background: var(--border); scale: 0.6; transition: all 0.2s }
.coins .unspent { background: var(--coin); box-shadow: inset 0 -2px rgb(0 0 0 / 18%); scale: 1 }

@media (width < 56rem) {
  .line { grid-template: "title points" "ratings ratings" / minmax(0, 1fr) auto; column-gap: 0.5rem }
}
