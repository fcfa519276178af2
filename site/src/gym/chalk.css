.miss, .intended, .arc, .reach, .reticle {
  fill: none;
  stroke: var(--mind);
  stroke-width: 3.5;
  stroke-linecap: round;
}

.miss { stroke-width: 2.5; stroke-dasharray: 7 6; }
.intended { fill: #fff; }
.actual { fill: var(--mind); stroke: #fff; stroke-width: 2; }
.faded { opacity: 0.35; }
.arc { stroke-width: 5; stroke-dasharray: 0 13; }
.reach { fill: #ffffff1f; stroke-width: 2; stroke-dasharray: 10 10; }
.halo { stroke: #fff; stroke-width: 8; }

text {
  font-size: 19px;
  font-weight: 700;
  text-anchor: middle;
}

.reticle text, .warning {
  fill: var(--ink);
  stroke: #fff;
  stroke-width: 5;
  stroke-linejoin: round;
  paint-order: stroke;
}

.forecast ellipse { stroke: #fff; stroke-width: 2.5; }
.forecast text { fill: #fff; }
