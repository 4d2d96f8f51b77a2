.village {
  position: absolute;
  inset: auto 0 0;
  width: 100%;
  height: auto;
}

.downs { fill: #dfe2c2 }
.buildings { fill: #c9c3a0 }
.windows { fill: #f3ecd2 }
.tree { fill: #b7c69b }
.green { fill: #c5d2a4 }

.sails {
  stroke: #c9c3a0;
  stroke-width: 9;
}
