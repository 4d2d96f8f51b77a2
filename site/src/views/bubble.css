.rim {
  fill: color-mix(in srgb, var(--tint) 17%, #fffdf6);
  stroke: var(--tint);
  stroke-width: 2;
}

.room {
  fill: #fffdf6;
  stroke: var(--tint);
  stroke-opacity: 0.4;
}

.guide { fill: none }

text {
  fill: color-mix(in srgb, var(--tint) 45%, black);
  text-anchor: middle;
}

.name {
  font-size: 15px;
  font-weight: 700;
  letter-spacing: 0.06em;
}

.count {
  font-size: 12.5px;
  font-style: italic;
  letter-spacing: 0.04em;
}
