.skin {
  fill: color-mix(in srgb, var(--tint) 20%, #fff8e8);
  stroke: var(--tint);
  stroke-width: 1.4;
}

[data-mood="leaving"] .skin { fill: #f6b3a0 }

.hat { fill: var(--tint) }

.eyes, .expression {
  fill: none;
  stroke: var(--ink);
  stroke-linecap: round;
  stroke-width: 1.3;
}

.eyes { stroke-width: 2.2 }

.portrait {
  flex: none;
  width: var(--portrait-size, 1.7em);
  height: var(--portrait-size, 1.7em);
}
