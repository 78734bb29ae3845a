@import "stet/look";
@import "./styles/charts.css";
@import "./styles/map.css";

@palette { color: #b93a1e; gray: warm; buttons: ink }

/* Ember always means extrapolated, and ash means measured. Yellow is kept for the selection. */
:root {
  --paper: light-dark(#faf6ee, #1b1917);
  --raised: light-dark(#fffdf8, #25221f);
  --ink: light-dark(#211d1a, #eee8dd);
  --faint-ink: light-dark(#675f55, #aaa194);
  --rule: light-dark(#ddd5c5, #3e3933);
  --ash: light-dark(#55565b, #a3a4aa);
  --ember: light-dark(#b93a1e, #f58763);
  --inner: light-dark(#14688a, #6cbfe0);
  --outer: light-dark(#77479b, #c8a2ea);
  --marker: light-dark(#ffd84a, #7d6200);
  --pale-marker: light-dark(#fdeeb0, #4b3f14);
  --hatching: repeating-linear-gradient(135deg, var(--ember) 0 1.4px, transparent 1.9px 5.66px);

  --background: var(--paper);
  --radius: 3px;
  --font-size: 15px;
  --font-heading: Charter, "Iowan Old Style", Georgia, "Liberation Serif", serif;
  --font-sans: "Helvetica Neue", Arial, "Liberation Sans", sans-serif;
}

h1, h2, p, figure { margin: 0; }
h2 { font-family: var(--font-heading); font-weight: 700; }

.paper { max-width: 1260px; margin: 0 auto; padding: 1.25rem 24px 3rem; color: var(--ink); }

/* The warning stays at the top of the window, and whatever is scrolled to stops below it. */
.unsaved { position: sticky; top: 0; z-index: 10; margin-bottom: 0.75rem; padding: 0.5rem 0.75rem; background: var(--ink); color: var(--paper); font-size: 0.9rem; line-height: 1.3; print-color-adjust: exact; }
:root:has(.unsaved) { --warning-height: 3.5rem; scroll-padding-top: 6rem; }

.masthead {
  display: flex;
  flex-wrap: wrap;
  gap: 0 1.5rem;
  align-items: baseline;
  justify-content: space-between;
  padding-bottom: 0.5rem;
  border-bottom: 4px double var(--ink);
}
.masthead h1 { font-size: 1.9rem; font-weight: 700; }
.masthead p { color: var(--faint-ink); font: italic 1.05rem var(--font-heading); }

.contents { display: flex; flex-wrap: wrap; gap: 0.25rem; align-items: center; border-bottom: 1px solid var(--rule); }
.contents [role="tablist"] { flex: 1 1 30rem; flex-wrap: wrap; row-gap: 0; min-width: 0; border: 0; box-shadow: none; }

main { display: grid; grid-template-columns: minmax(0, 1fr) 340px; gap: 32px; }

.story { max-width: 46rem; margin-top: 1.25rem; color: var(--faint-ink); font: 1.1rem/1.45 var(--font-heading); }

.step {
  display: grid;
  grid-template-columns: minmax(0, 1fr);
  gap: 0.9rem;
  margin-top: 1.75rem;
  padding-top: 0.9rem;
  border-top: 1px solid var(--ink);
}
.step + .step { margin-top: 3rem; }
.step > h2 { display: flex; gap: 0.6rem; align-items: center; font-size: 1.6rem; line-height: 1.15; }
.step > p { max-width: 46rem; font: 1.15rem/1.5 var(--font-heading); }
.step-number {
  flex: none;
  width: 1.7rem;
  border-radius: 50%;
  background: var(--ink);
  color: var(--paper);
  font: 700 0.95rem/1.7rem var(--font-sans);
  text-align: center;
  print-color-adjust: exact;
}

.toolbar { display: flex; flex-wrap: wrap; gap: 0.5rem 0.75rem; align-items: center; }
label.inline { display: flex; gap: 0.5rem; align-items: center; }
label.inline input { width: 4.5rem; }
.hint { color: var(--faint-ink); font-size: 0.85rem; line-height: 1.25; }
p.callout { padding-left: 0.75rem; border-left: 3px solid var(--ink); font: 0.95rem/1.4 var(--font-sans); }
p.unread { margin-top: 1.25rem; }

.hatch-line { fill: var(--ember); }
.key { display: flex; flex-wrap: wrap; gap: 0.2rem 1.25rem; margin-top: 0.45rem; color: var(--faint-ink); font-size: 0.82rem; }
.swatch { display: inline-block; width: 1.3rem; height: 0.75rem; margin-right: 0.35rem; border: 1px solid var(--ember); background: var(--hatching); }

tr.lit { --row-background: color-mix(in srgb, var(--pale-marker) 45%, var(--paper)); }
tr.dropped button.figure { color: var(--faint-ink); text-decoration: line-through; }
.contour-buttons { display: inline-flex; gap: 0.25rem; }
.contour-buttons > :first-child { min-width: 4.4rem; }

/* A number that can be selected reads as part of its sentence. */
button.figure {
  all: unset;
  margin: 0 -0.1em;
  padding: 0 0.1em;
  border-radius: 2px;
  cursor: pointer;
  line-height: 1.2;
  white-space: nowrap;
  text-decoration: underline dotted color-mix(in srgb, currentColor 60%, transparent) max(1px, 0.05em);
  text-underline-offset: 0.18em;
  transition: background-color 0.15s;
}
button.figure:hover, button.figure.source { background: var(--pale-marker); }
button.figure[aria-pressed="true"] { background: var(--marker); color: var(--ink); }
button.figure:focus-visible { outline: 2px solid var(--ink); }

.colophon {
  margin-top: 3rem;
  padding-top: 0.75rem;
  border-top: 4px double var(--ink);
  color: var(--faint-ink);
  font-size: 0.85rem;
}

@media (width < 1080px) {
  .paper { max-width: 872px; padding-inline: 16px; }
  main { display: block; }
}
