.clash {
  display: block;
  margin: 0.75rem 0 0;
  padding: 0;
  border: 0;
}

legend {
  margin: 0 0 0.3rem;
  padding: 0;
  font-size: 1rem;
  font-style: italic;
  font-weight: 400;
}

.options {
  display: grid;
  grid-template-columns: 1fr 1fr;
  gap: 0.35rem;
}

.options.stacked { grid-template-columns: 1fr }

.option {
  position: relative;
  display: grid;
  grid-template: auto auto 1fr / auto minmax(0, 1fr);
  align-items: start;
  gap: 0.1rem 0.5rem;
  padding: 0.45rem 0.6rem;
  border: 1px solid var(--rule);
  border-radius: 6px;
  background: #fffdf6;
  line-height: 1.2;
  cursor: pointer;
}

.option > :is(b, span) { grid-column: 2 }
.option:hover { border-color: var(--tint) }

.option input {
  grid-area: 1 / 1;
  margin: 0.1rem 0 0;
}

.option:has(:checked) {
  border-color: var(--tint);
  background: color-mix(in srgb, var(--tint) 12%, #fffdf6);
  box-shadow: 0 0 0 1px var(--tint);
}

.option:has(:disabled) {
  border-color: var(--rule);
  background: none;
  color: var(--faint-ink);
  cursor: not-allowed;
}

.option.keep-both {
  --tint: #96731f;
  grid-column: 1 / -1;
  grid-template: auto / auto minmax(0, 1fr) auto;
  align-items: center;
  padding-block: 0.3rem;
  border-style: dashed;
  font-size: 0.92rem;
}

.keep-both b { font-weight: 400 }
.option.keep-both > span {
  grid-column: 3;
  align-self: center;
}

.supporters {
  --portrait-size: 1.35rem;
  display: flex;
  flex-wrap: wrap;
  min-height: var(--portrait-size);
}

.effect {
  align-self: end;
  color: var(--faint-ink);
  font-size: 0.82rem;
  font-weight: 400;
}

.effect.costly {
  color: #a3261c;
  font-weight: 700;
}
