.club-badge {
  display: block;
  flex: none;
  width: var(--badge-size, 12rem);
  max-width: 100%;
}

.gilt {
  fill: var(--gilt);
  stroke: #96731f;
}

.laurel {
  fill: #7d9a55;
  stroke: #4c6630;
  stroke-width: 0.8;
}

.band { fill: color-mix(in srgb, var(--tint) 62%, black) }
.ribbon-end { fill: var(--tint) }

.ribbon {
  fill: #fffaf0;
  stroke: var(--tint);
  stroke-width: 2;
}

text { text-anchor: middle }

.legend {
  fill: #fdf0c8;
  font-size: 13px;
  font-weight: 700;
  letter-spacing: 0.04em;
}

.motto {
  fill: var(--ink);
  font-size: 13px;
  font-style: italic;
}
