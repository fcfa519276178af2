.report {
  width: min(66rem, 100vw - 1rem);
  max-width: none;
  max-height: calc(100dvh - 1.5rem);
  padding: clamp(1rem, 3vw, 2rem);
  background: var(--paper);
  color: var(--ink);
}

header {
  display: flex;
  flex-wrap: nowrap;
  min-height: 4rem;
  align-items: center;
  justify-content: space-between;
  gap: 1rem;
}

.masthead { padding-bottom: 0.75rem; border-bottom: 4px double var(--ink); }
.masthead .row { --gap: 0.3rem 0.75rem; }
.masthead small { font-size: 0.72rem; letter-spacing: 0.1em; text-transform: uppercase; }

h2 { font: 700 clamp(1.4rem, 4vw, 2rem) Georgia, serif; }
h3 { color: var(--mind); font-size: 1.6rem; font-weight: 800; }

.pupils {
  display: grid;
  grid-template-columns: repeat(auto-fit, minmax(min(20rem, 100%), 1fr));
  align-items: start;
  gap: 2rem 3rem;
  margin-block: 1rem;
}

section { display: grid; grid-template-columns: minmax(0, 1fr); gap: 0.8rem; }
figure { display: grid; gap: 0.4rem; }

/* A chart's labels are 10 px when it's 191 px wide, so one goes under the other before that. */
.side-by-side {
  display: grid;
  grid-template-columns: repeat(auto-fit, minmax(192px, 1fr));
  justify-items: center;
  gap: 0.5rem;
}

.grade {
  display: grid;
  flex: none;
  place-items: center;
  width: 4rem;
  height: 4rem;
  border: 3px solid;
  border-radius: 52% 46% 55% 48%;
  color: #cf3226;
  font: 700 1.9rem Georgia, serif;
  rotate: -9deg;
}

.remark { color: #27459b; font: italic 1.25rem Georgia, serif; }

figcaption {
  display: flex;
  flex-wrap: wrap;
  column-gap: 0.8rem;
  font-size: 0.85rem;
}

figcaption b { margin-right: auto; color: var(--ink); }

.key::before {
  content: "";
  display: inline-block;
  width: 0.65rem;
  height: 0.65rem;
  margin-right: 0.3rem;
  border: 2px solid var(--mind);
  border-radius: 50%;
  background: var(--mind);
}

.key.own { --mind: #f2b632; }
.key.hollow::before { background: #fff; }
.key.diamond::before { border-color: var(--ink); border-radius: 0; background: none; rotate: 45deg; }
