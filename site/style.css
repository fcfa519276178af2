@import "stet/look";

@palette { color: #6a45d1; gray: warm }

:root {
  --radius: 12px;
  --font-size: 1rem;
  --font-heading: ui-rounded, "Arial Rounded MT Bold", "Trebuchet MS", var(--font-sans);
  --ink: #2d2438;
  --paper: #fffdf6;
  --hurdle: #c2410c;
  --banner: #2349b8;
}

html, body { background: light-dark(#fbf5e8, #1d1a24); }

/* What takes the focus, as the gym does when a crossing begins, is scrolled clear of the edge. */
html { scroll-padding-block: 0.5rem; }

h2, h3, h4, p, figure { margin: 0; }

/* A color belongs to a mind, and follows her from body to body. */
.pip { --mind: #c92a6d; --mind-text: light-dark(#c92a6d, #ff8fbb); }
.greta { --mind: #0a7d6c; --mind-text: light-dark(#0a7d6c, #5fd6c1); }

@media (prefers-reduced-motion: reduce) {
  * { animation: none !important; transition: none !important; }
}
