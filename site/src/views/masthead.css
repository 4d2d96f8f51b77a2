.masthead {
  display: flex;
  flex-wrap: wrap;
  align-items: center;
  justify-content: space-between;
  gap: 0.5rem 2.25rem;
  padding: 0.6rem 1.5rem;
  border-bottom: 4px double var(--gilt);
  background: var(--baize);
  color: var(--paper);
}

/* The way back shares the title's room, so that it doesn't push the other buttons along. */
.place {
  display: flex;
  flex: 1 1 19rem;
  flex-wrap: wrap;
  align-items: center;
  gap: 0.3rem 1rem;
}

h1 {
  margin: 0;
  outline: none;
  font-size: 1.65rem;
  letter-spacing: 0;
  line-height: 1.15;
}

h1 small {
  color: var(--gilt);
  font-size: 0.7em;
  font-style: italic;
  font-weight: 400;
  white-space: nowrap;
}

dl {
  display: flex;
  gap: 1.6rem;
  margin: 0;
  line-height: 1.15;
  text-align: center;
}

dl > div { display: block }

dt {
  color: var(--gilt);
  font-size: 0.68rem;
  letter-spacing: 0.1em;
  text-transform: uppercase;
}

dd {
  margin: 0;
  font-size: 1.25rem;
  font-weight: 700;
}

.actions {
  display: flex;
  gap: 0.5rem;
}

button {
  border: 1px solid #ffffff45;
  background: none;
  color: inherit;
  font-size: 0.92rem;
}

button:hover:enabled { background: #ffffff1c }
button:focus-visible { outline-color: var(--gilt) }

@media (max-width: 600px) {
  .masthead {
    gap: 0.4rem 0.5rem;
    padding: 0.6rem 0.9rem;
  }

  .place { display: contents }

  h1 {
    flex-basis: 100%;
    font-size: 1.2rem;
  }

  dl { gap: 0.6rem }
  dt { letter-spacing: 0.02em }
  dd { font-size: 1.05rem }
  .actions { gap: 0.25rem }
  button { padding-inline: 0.45rem }

  /* It keeps its words, on a line of its own, and the other buttons stay where they were. */
  .way-back {
    order: 1;
    flex-basis: 100%;
  }

  /* Only the icons are left, though screen readers still have the words. */
  button span {
    position: absolute;
    width: 1px;
    height: 1px;
    overflow: hidden;
    clip-path: inset(50%);
  }
}
