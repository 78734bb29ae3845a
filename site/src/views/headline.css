.headline h2 {
  margin: 0.6rem 0 1.1rem;
  font-size: clamp(1.6rem, 3.6vw, 2.9rem);
  line-height: 1.16;
  letter-spacing: -0.015em;
}
.headline h2 > span { display: block; }
.headline .caution { margin-bottom: 1.1rem; font-size: 1.05rem; }
.among-fits { margin-bottom: 1.1rem; font: 1.15rem/1.4 var(--font-heading); }
.unmeasured { color: var(--ember); }

.refusal {
  max-width: 42rem;
  padding-left: 1rem;
  border-left: 4px solid var(--ember);
  font: 1.2rem/1.5 var(--font-heading);
}

.bar { display: flex; height: var(--bar-height, 1.1rem); }
.headline .bar { --bar-height: 3rem; }
.bar > div { background: var(--ash); print-color-adjust: exact; }
.bar > .hatched {
  background: var(--hatching);
  box-shadow: inset 0 0 0 1px var(--ember);
}

.portions { display: grid; grid-template-columns: repeat(3, 1fr); gap: 0 0.75rem; margin: 0.6rem 0 0; }
.portions > div { display: grid; grid-row: span 3; grid-template-rows: subgrid; }
.portions .measured { text-align: center; }
.portions .distant { text-align: right; }
.portions dt { color: var(--ink); font-size: 0.95rem; font-weight: 700; }
.portions dd { margin: 0; }
.standing { color: var(--ember); font-size: 0.7rem; font-weight: 700; letter-spacing: 0.09em; line-height: 2; text-transform: uppercase; }
.measured .standing { color: var(--faint-ink); }

@media (width < 40rem) {
  .portions, .portions dt { font-size: 0.8rem; }
}
