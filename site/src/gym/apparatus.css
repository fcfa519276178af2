.shadow { fill: #6b3d1226; }

.stitches {
  fill: none;
  stroke: #ffffff55;
  stroke-width: 2;
  stroke-dasharray: 7 6;
}

.lettering {
  fill: #ffffff80;
  font-size: 28px;
  font-weight: 800;
  letter-spacing: 6px;
  text-anchor: middle;
}

.bolt {
  fill: #ffe36b;
  animation: glow 0.9s ease-in-out infinite alternate;
}

.star {
  fill: #ffcb2e;
  stroke: #b87a00;
  stroke-width: 2.5;
  stroke-linejoin: round;
  animation: hover 1.1s ease-in-out infinite alternate;
}

@keyframes glow {
  to { opacity: 0.5; }
}

@keyframes hover {
  to { translate: 0 7px; }
}
