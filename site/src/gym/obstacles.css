.hurdle { --paint: var(--hurdle); }
.banner { --paint: var(--banner); }

path { fill: none; stroke: var(--paint); }
ellipse, .edge { fill: var(--paint); }
.stripe { fill: #fff; }

.tape { stroke-width: 14; opacity: 0.3; }
.legs { stroke: var(--ink); stroke-width: 3.5; }
.section { opacity: 0.55; }
.gauge .edge { stroke: var(--ink); stroke-width: 1.5; }

/* Nothing under a banner has its color, or the two would join into a pole. */
.banner .tape { stroke: #5c3a14; stroke-width: 40; opacity: 0.09; }
.shade { fill: #5c3a14; opacity: 0.2; }
.cord { stroke: var(--ink); stroke-width: 1.5; }
.fold { stroke: #fff; stroke-width: 5; stroke-linecap: round; opacity: 0.2; }
.trim { stroke: #f6c24b; stroke-width: 4; }
.rod { fill: #8a5a36; }

text {
  fill: var(--paint);
  stroke: #fff;
  stroke-width: 5;
  stroke-linejoin: round;
  paint-order: stroke;
  font-size: 20px;
  font-weight: 700;
  text-anchor: middle;
}
