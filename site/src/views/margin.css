.margin {
  position: sticky;
  top: var(--warning-height, 1rem);
  display: flex;
  flex-direction: column;
  align-self: start;
  max-height: calc(100dvh - var(--warning-height, 1rem) - 1rem);
  margin-top: 1.25rem;
  border: 1px solid var(--rule);
  border-top: 3px solid var(--ink);
  background: var(--raised);
}

.tally { display: grid; gap: 0.4rem; padding: 0.75rem 1rem 1rem; border-bottom: 1px solid var(--rule); }
.tally p { display: flex; align-items: baseline; justify-content: space-between; }
.tally strong { font: 700 1.3rem var(--font-heading); }
.tally span { color: var(--ember); }

.arithmetic { display: grid; gap: 0.6rem; padding: 1rem; overflow-y: auto; outline: none; }
header { display: flex; gap: 0.4rem; align-items: center; }
h2 { flex: 1; font: 700 0.95rem/1.3 var(--font-sans); letter-spacing: 0; }
mark { background: var(--pale-marker); color: var(--ink); }

.basis { justify-self: start; padding: 0 0.5rem; background: var(--ink); color: var(--paper); font-size: 0.8rem; font-weight: 700; }
.value { font: 700 1.9rem/1.1 var(--font-heading); }
.note { color: var(--faint-ink); font: 1rem/1.4 var(--font-heading); }
.workings { padding: 0.7rem 0.8rem; border: 1px solid var(--rule); background: var(--paper); font-size: 0.85rem; line-height: 1.8; }
.formula { white-space: pre-line; margin-bottom: 0.4rem; font: italic 1.05rem/1.35 var(--font-heading); }
.result { margin-top: 0.4rem; padding-top: 0.3rem; border-top: 1px solid var(--ink); font-weight: 700; }
.counted { display: flex; flex-wrap: wrap; gap: 0.5rem 0.8rem; }
.rests-on { color: var(--faint-ink); font-size: 0.85rem; }
footer { display: flex; align-items: center; justify-content: space-between; padding: 0.6rem 1rem; border-top: 1px solid var(--rule); font-size: 0.9rem; }

/* With no room beside the article, the margin runs along the bottom of the window. */
@media (width < 1080px) {
  .margin {
    top: auto;
    bottom: 0;
    z-index: 5;
    max-height: 55dvh;
    margin-inline: -16px;
    border-inline: 0;
  }
  .tally { --bar-height: 0.6rem; gap: 0.2rem; padding-block: 0.4rem 0.6rem; }
  .margin:not(.is-open) .arithmetic, footer { display: none; }
}

@media print {
  .margin { display: none; }
}
