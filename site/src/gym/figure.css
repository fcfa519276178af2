.tiny {
  --skin: #b8764c;
  --hair: #2b1c1c;
  --kit: #ee5f9a;
  --shoe: #fff;
}

.lanky {
  --skin: #fbd5b8;
  --hair: #d2601f;
  --kit: #22b79c;
  --shoe: #26233a;
}

.figure { --shade: 0%; }
.far { --shade: 14%; }

.leg, .sleeve, .torso, .shorts, .sock, .shoe, .features {
  fill: none;
  stroke: color-mix(in srgb, var(--paint), black var(--shade, 0%));
  stroke-linecap: round;
  stroke-linejoin: round;
}

.leg { --paint: var(--skin); stroke-width: 10; }
.sleeve { --paint: color-mix(in srgb, var(--kit), white 18%); stroke-width: 9; }
.torso { --paint: var(--kit); stroke-width: 24; }
.shorts { --paint: #33304a; stroke-width: 19; }
.sock { --paint: #fff; stroke-width: 11; }
.shoe { --paint: var(--shoe); stroke-width: 10; }
.features { --paint: #2b1c1c; stroke-width: 2.4; }

.face, .hand { fill: var(--skin); }
.hair { fill: var(--hair); }
.lanky .hand { fill: #ffe14d; stroke: #33304a; stroke-width: 2; }
.shadow { fill: #2d243838; }

.tag path { fill: var(--mind); stroke: #fff; stroke-width: 2; }

.tag text {
  fill: #fff;
  font-size: 17px;
  font-weight: 700;
  text-anchor: middle;
}
