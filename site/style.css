@import "stet/look";

@palette { color: #7a2331; gray: warm }

/* The page is a parish magazine of about 1927, so it's always ink on cream paper. */
:root {
  --paper: #fbf6e9;
  --parchment: #f1e7cf;
  --ink: #2b2620;
  --faint-ink: #675c4b;
  --rule: #d5c6a3;
  --baize: #1f3d33;
  --gilt: #dcb75c;
  --claret: #7a2331;
  --font-sans: "Iowan Old Style", "Palatino Linotype", Palatino, "Book Antiqua", Georgia, "Liberation Serif", serif;
  --font-heading: var(--font-sans);
  --font-size: 1.0625rem;
  --radius: 4px;
  --background: var(--paper);
  color-scheme: light;
}

body {
  background: var(--paper);
  color: var(--ink);
}

/* An element with one of these classes passes its founding club's colour down as --tint. */
.tint-bowlers { --tint: #3b7a37 }
.tint-beekeepers { --tint: #c4860a }
.tint-ringers { --tint: #ad2e2c }
.tint-anglers { --tint: #14797d }
.tint-dancers { --tint: #d1538c }
.tint-players { --tint: #703f9e }
.tint-swimmers { --tint: #3589cc }
.tint-growers { --tint: #838c1c }
.tint-gazers { --tint: #283778 }
.tint-bandsmen { --tint: #dc6220 }
.tint-masters { --tint: #45464c }
.tint-fanciers { --tint: #8c6a53 }

@media (prefers-reduced-motion: reduce) {
  *, *::before, *::after {
    animation: none !important;
    transition: none !important;
  }
}

/* A sheet is whatever lies on the desk beside the board. */
.sheet {
  display: flex;
  flex-direction: column;
  gap: 1.1rem;
  padding: 1.25rem 1.5rem;
  line-height: 1.4;
}

/* Where the whole page scrolls, what has the focus stays clear of the agenda's footer. */
@media (max-width: 900px) {
  :root:has(.agenda) { scroll-padding-bottom: 8rem }
}

.sheet :is(h2, p) { margin: 0 }

.sheet h2 {
  font-size: 1.55rem;
  line-height: 1.15;
}

.sheet h3 {
  margin: 0 0 0.55rem;
  padding-bottom: 0.2rem;
  border-bottom: 1px solid var(--rule);
  color: var(--claret);
  font-size: 0.78rem;
  letter-spacing: 0.12em;
  text-transform: uppercase;
}

.roll {
  display: grid;
  gap: 0.6rem;
  margin: 0;
  padding: 0;
  list-style: none;
}

.eyebrow {
  color: var(--faint-ink);
  font-size: 0.78rem;
  letter-spacing: 0.12em;
  text-transform: uppercase;
}

/* What to do next. */
.prompt {
  padding: 0.6rem 0.85rem;
  border-left: 3px solid var(--gilt);
  background: var(--parchment);
  font-weight: 700;
}

/* A tooltip in the agenda lies over the next choice, which should still take the click. */
[role="tooltip"] {
  font-size: 0.85rem;
  pointer-events: none;
}
