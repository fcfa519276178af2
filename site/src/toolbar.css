label { margin-right: 0.75rem; }

/* On a phone, the report card's button stays beside the title and the rest go under it. */
@media (max-width: 44rem) {
  label { flex: 1 0 55%; margin: 0; order: 1; }
  .icon { order: 2; }
}
