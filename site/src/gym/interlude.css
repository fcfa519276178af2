.interlude {
  display: grid;
  justify-items: start;
  gap: 0.8rem;
  padding: 1.25rem 1.5rem 1.5rem;
  background: var(--paper);
  color: var(--ink);
  animation: arrive 0.3s ease-out;
}

h2 { font-size: 1.5rem; font-weight: 800; }
p { font-size: 1.05rem; }
button { padding: 0.7rem 1.4rem; font-size: 1.05rem; }

/* Where there's room, the card lies over the part of the gym that the pupils aren't in. */
@media (min-width: 44rem) and (min-aspect-ratio: 6/5) {
  .interlude {
    position: relative;
    grid-area: 1 / 1;
    align-self: center;
    width: min(29rem, 47%);
    margin: 0.25rem 0 0.25rem 6%;
    border-radius: 16px;
    box-shadow: 0 10px 40px #2d243855;
  }

  .opening { margin-left: 38%; width: min(29rem, 58%); }

  /* Sports day has more to say, so in a small window its card covers the pupils too. */
  @media (max-width: 64rem) or (max-height: 44rem) {
    .sports-day { margin-inline: auto; width: min(44rem, 96%); }
  }
}

@media (max-height: 32rem) {
  .interlude { gap: 0.5rem; padding: 0.8rem 1rem 1rem; }
  h2 { font-size: 1.15rem; }
  p { font-size: 0.9rem; }
}

@keyframes arrive {
  from { opacity: 0; }
}
