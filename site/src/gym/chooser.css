[role=radiogroup] { --gap: 0.25rem 1.5rem; }
[role=radiogroup] label { font-weight: 700; }
[role=alert] { color: #b3261e; font-weight: 600; }

.numbered { display: flex; align-items: center; gap: 0.5rem; }
.numbered input { width: 5rem; }
.hurdle { color: var(--hurdle); }
.banner { color: var(--banner); }

@media (max-height: 32rem) {
  p { font-size: 0.9rem; }
}
