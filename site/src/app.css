/* The width follows the window's height too, so that the whole game shows without scrolling. */
main {
  display: grid;
  grid-template-columns: minmax(0, 1fr);
  gap: 0.75rem;
  max-width: clamp(60rem, (100dvh - 14.5rem) * 2.19, 100rem);
  margin-inline: auto;
  padding: 0.75rem clamp(0.5rem, 2vw, 1rem);
}

header {
  display: flex;
  flex-wrap: wrap;
  align-items: center;
  gap: 0.25rem 0.5rem;
}

h1 {
  margin: 0 auto 0 0;
  font-size: clamp(1.35rem, 4vw, 1.9rem);
  font-weight: 800;
}

h1 span {
  display: inline-block;
  color: var(--primary-text);
  transform: scaleY(1.3) skewX(-8deg);
  transform-origin: 0 75%;
}
