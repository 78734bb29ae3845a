.misses { font-size: 0.85rem; }
.misses p { font-weight: 700; }
.misses dl { display: flex; flex-wrap: wrap; gap: 0.3rem 2rem; margin: 0.3rem 0 0; }
.misses dt { color: var(--faint-ink); }
.misses dd { margin: 0; font: 1.15rem/1.3 var(--font-heading); }
.chosen dt, .chosen dd { color: var(--ink); font-weight: 700; }

/* On a phone, the four fits take two rows. */
@media (width < 30rem) {
  .segmented { display: grid; grid-template-columns: 1fr 1fr; width: 100%; height: auto; }
}
