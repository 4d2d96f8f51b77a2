.custom {
  display: flex;
  flex-wrap: wrap;
  align-items: baseline;
  gap: 0.2rem 0.35em;
  margin: 0;
  font-size: 1.1em;
  line-height: 1.25;
}

.part {
  position: relative;
  display: inline-grid;
}

.part .words {
  border-bottom: 2.5px solid var(--tint);
  text-align: center;
}

small {
  color: color-mix(in srgb, var(--tint) 65%, black);
  font-size: 0.7rem;
  text-align: center;
}
