@import "stet/look";

@palette { color: #17607a; gray: warm }

:root {
  --radius: 0.75rem;
  --deep: #123f50;
  --coin: #f0a71d;
  --rating-1: light-dark(#b92d2b, #f4807a);
  --rating-2: light-dark(#b4530f, #f5a261);
  --rating-3: light-dark(#85690a, #e5c75a);
  --rating-4: light-dark(#4a7a21, #a3d06f);
  --rating-5: light-dark(#16784f, #5fd0a0);
}

/* So that the browser scrolls a control clear of the header when it gets the focus. */
html { scroll-padding-top: 5rem }

/* What people write may have no space to wrap at. The header has room for only two lines. */
h1, h2, p, .brand { overflow-wrap: anywhere }
.brand span { display: -webkit-box; -webkit-box-orient: vertical; -webkit-line-clamp: 2; overflow: hidden }

/* On a tablet, a manager's links would leave no room for the club's name. */
@media (48rem <= width < 60rem) {
  .shell > header nav svg { display: none }
}

.rating-1 { --tone: var(--rating-1) }
.rating-2 { --tone: var(--rating-2) }
.rating-3 { --tone: var(--rating-3) }
.rating-4 { --tone: var(--rating-4) }
.rating-5 { --tone: var(--rating-5) }
.verdict-problem { --tone: var(--rating-1) }
.verdict-gripe { --tone: var(--rating-3) }
.verdict-valued { --tone: var(--rating-5) }
.verdict-fine { --tone: var(--primary-text) }
.verdict-unrated { --tone: var(--muted-foreground) }

.verdict { background: color-mix(in srgb, var(--tone) 12%, var(--card)); color: var(--tone) }
.bar { height: 0.5rem; border-radius: 1rem; background: var(--muted); print-color-adjust: exact }
.bar div { height: 100%; border-radius: inherit; background: var(--tone); transition: width 0.4s }

.account { flex-wrap: nowrap }
.account a { text-decoration: none }
.alert { max-width: none }
.short-form { max-width: 32rem }

.sign-in { width: 100%; max-width: 24rem; margin-inline: auto }
.signed-out { visibility: hidden }
.sign-in-again { width: 26rem; border: 0; background: none; box-shadow: none }
.sign-in-again[open] { display: grid; gap: 1rem }
.sign-in-again > .row { order: -1 }
.sign-in-again::backdrop { background: var(--background) }
fieldset[name=code] { display: contents }
