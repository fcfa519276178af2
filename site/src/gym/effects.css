.bubble { animation: fade 0.4s 3.2s forwards; }
.bubble :is(rect, path) { fill: #fff; stroke: var(--ink); stroke-width: 2; }
.bubble text { fill: var(--ink); font-size: 20px; text-anchor: middle; }

@keyframes fade {
  to { opacity: 0; }
}
