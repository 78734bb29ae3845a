.big-sum { display: flex; flex-wrap: wrap; gap: 0.6rem 1.1rem; align-items: last baseline; font: 1.55rem/1.3 var(--font-heading); }
.big-sum .term-label { display: block; color: var(--tone, var(--faint-ink)); font: 700 0.8rem/1.6 var(--font-sans); }
.big-sum label { gap: 0; }
.big-sum input { width: 7.5rem; font: 1.55rem var(--font-heading); }
.big-sum .lit input { background: var(--pale-marker); }
.outcome { font-weight: 700; }
.dense-rock { display: grid; gap: 0.9rem; }

/* On a phone, the sum is set out in a column. */
@media (width < 40rem) {
  .big-sum { display: grid; grid-template-columns: auto 1fr; }
  .big-sum > :first-child:not(:only-child) { grid-column: 2; }
}
