.hurdle { --paint: var(--hurdle); }
.banner { --paint: var(--banner); }

path { fill: none; stroke: var(--paint); }
ellipse, .edge { fill: var(--paint); }
.stripe { fill: #fff; }

.tape { stroke-width: 14; opacity: 0.3; }
.legs { stroke: var(--ink); stroke-width: 3.5; }
.rope { stroke-width: 14; opacity: 0.3; }
.plumb { stroke-width: 3; stroke-dasharray: 5 6; }
.section { opacity: 0.55; }
.gauge .edge { stroke: var(--ink); stroke-width: 1.5; }

text {
  fill: var(--paint);
  stroke: #fff;
  stroke-width: 5;
  stroke-linejoin: round;
  paint-order: stroke;
  font-size: 20px;
  font-weight: 700;
  text-anchor: middle;
}
