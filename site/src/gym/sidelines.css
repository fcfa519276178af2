.sidelines {
  display: grid;
  grid-template-columns: 1fr 1.4fr 1fr;
  gap: 0.75rem;
}

section {
  min-height: 6rem;
  padding: 0.65rem 0.9rem;
  border: 2px solid transparent;
  border-radius: 16px;
}

h2 { font-size: 1.1rem; font-weight: 800; }
small { color: var(--muted-foreground); font-size: 0.85rem; font-weight: 400; }

.pupil {
  display: flex;
  align-items: center;
  gap: 0.75rem;
  background: light-dark(#fff, #2a2634);
  transition: border-color 0.3s;
}

.pupil > div { flex: 1; }
.pupil h2 { color: var(--mind-text); }
.running { border-color: var(--mind-text); }

svg {
  flex: none;
  width: 3.5rem;
  border-radius: 50%;
  background: color-mix(in srgb, var(--mind), white 72%);
}

.learning {
  display: flex;
  flex-wrap: wrap;
  align-items: center;
  gap: 0.15rem 0.5rem;
  margin-top: 0.2rem;
}

.track { flex: 1 1 5rem; border-radius: 1rem; background: #8884; }

.track div {
  height: 0.5rem;
  border-radius: inherit;
  background: var(--mind-text);
  transition: width 0.5s;
}

.coach { background: #33304a; color: #fff; }

.coach header {
  display: flex;
  flex-wrap: wrap;
  align-items: baseline;
  justify-content: space-between;
  column-gap: 1rem;
  margin-bottom: 0.2rem;
}

.coach h2 { color: inherit; font-size: 1rem; }
.advice { color: #ffe08a; font-weight: 600; }

@media (max-width: 60rem) {
  .sidelines { grid-template-columns: 1fr 1fr; }
  .coach { grid-area: 1 / 1 / 2 / 3; }
}

@media (max-width: 36rem) {
  svg { display: none; }
  .pupil { align-items: start; }
  h2 small { display: block; }
}
