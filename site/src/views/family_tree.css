.family-tree {
  margin: 0;
  break-inside: avoid;
}

label {
  display: flex;
  align-items: center;
  gap: 0.5rem;
  width: fit-content;
  margin: 0 auto 0.5rem;
  white-space: nowrap;
}

svg {
  display: block;
  width: 100%;
  /* On a phone, a young tree is shorter than the zoom buttons. */
  min-height: 7rem;
}

.thread, .marked {
  fill: none;
  stroke: var(--tint);
  stroke-linecap: round;
  stroke-width: 4.5;
}

.thread:hover { stroke: var(--ink) }

.marked {
  stroke: #fffdf6;
  stroke-dasharray: 0 7;
  stroke-width: 3.5;
}

.year-line {
  stroke: var(--rule);
  stroke-dasharray: 2 4;
}

.year {
  fill: var(--faint-ink);
  font-size: 15px;
  font-style: italic;
}

.knot rect {
  fill: #fffdf6;
  stroke: var(--tint);
  stroke-width: 1.5;
}

.knot text {
  fill: var(--ink);
  font-size: 12.5px;
  font-weight: 700;
  text-anchor: middle;
}

figcaption {
  margin-top: 0.5rem;
  color: var(--faint-ink);
  font-size: 0.92rem;
  font-style: italic;
  text-align: center;
}

/* Paper can't be panned, so it gets the whole tree. The zoom is an inline style. */
@media print {
  .family-tree :global(.zoomable-picture) {
    translate: none !important;
    scale: none !important;
    transition: none;
  }

  .family-tree :global(.zoomable-buttons) { display: none }

  /* A tall tree leaves room on its page for the chapter's heading, and for its own caption. */
  svg { max-height: calc(100vh - 13rem) }
}
