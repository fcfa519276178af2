.stage {
  display: grid;
  grid-template-columns: minmax(0, 1fr);
  overflow: hidden;
  border-radius: 18px;
  box-shadow: 0 2px 14px #3a24102e;
}

svg {
  grid-area: 1 / 1;
  width: 100%;
  cursor: crosshair;
  touch-action: none;
  user-select: none;
  -webkit-user-select: none;
  -webkit-tap-highlight-color: transparent;
}

.stage:has(svg:focus-visible) { outline: 3px solid var(--primary); }

/* On a phone that's held sideways, the whole gym fits, with margins for a thumb to scroll by. */
@media (max-height: 32rem) and (orientation: landscape) {
  .stage { width: min(100%, (100dvh - 4.25rem) * 2.19); margin-inline: auto; }
}
