svg { display: block; width: 100%; overflow: visible; }
text { fill: #675e70; font-size: 11px; text-anchor: middle; }
small { margin-bottom: -0.3rem; color: #675e70; font-size: 0.8rem; }
.distances, .errors { max-width: 300px; }

.grid { stroke: #e9e2d2; }
.ideal { stroke: #675e70; stroke-dasharray: 4 3; }
.mark { fill: #f2b632; stroke: #9a6a00; stroke-width: 0.6; }
.mark.borrowed { fill: var(--mind); stroke: var(--mind); }
circle.mark { fill-opacity: 0.8; }
.stop { fill: #f2b632; stroke: var(--ink); stroke-width: 1.2; }
.stop.borrowed { fill: var(--mind); }
.mark:has(+ .stop) { fill-opacity: 0.3; }

.plan { border-radius: 8px; background: #eee0c3; }
.plan rect { fill: #d9d5d8; }
.plan .floor { fill: #f8eed9; }
.obstacle { stroke-width: 14; opacity: 0.7; }
.hurdle { stroke: var(--hurdle); }
.banner { stroke: var(--banner); stroke-dasharray: 40 30; }

.landing { stroke: var(--mind); stroke-width: 8; }
.intended { fill: #fff; }
.actual { fill: var(--mind); }
.fall { stroke: var(--ink); stroke-width: 12; stroke-linecap: round; }
