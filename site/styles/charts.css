.inner, .only, .dot { --tone: var(--inner); }
.outer { --tone: var(--outer); }
.extrapolated { --tone: var(--ember); }

.chart { position: relative; }
.chart svg { display: block; width: 100%; overflow: visible; user-select: none; }

.axis line { stroke: var(--ink); }
.axis .grid { stroke: var(--rule); }
.axis text, .dot-label { fill: var(--faint-ink); font-size: 12px; pointer-events: none; }
.axis .axis-title { fill: var(--ink); font-weight: 700; }

.band { opacity: 0.28; }
.segment { stroke: var(--tone); stroke-width: 3; stroke-linecap: round; }
.extension { stroke: var(--ember); stroke-width: 2.5; stroke-dasharray: 6 4; }
.segment, .extension { fill: none; }
.limit { stroke: var(--ember); stroke-width: 1.5; }
.limit.lit { filter: drop-shadow(0 0 2px var(--marker)) drop-shadow(0 0 3px var(--marker)); }

.dot { cursor: pointer; }
.dot .centre { fill: var(--tone); stroke: var(--paper); stroke-width: 2; }
.dot.dropped .centre { fill: var(--paper); stroke: var(--faint-ink); stroke-dasharray: 2.7 2; }
.dot .halo { fill: transparent; transition: fill 0.15s; }
.dot:hover .halo { fill: var(--pale-marker); }
.dot.lit .halo { fill: var(--marker); }

.portion { stroke: var(--ember); stroke-width: 1.2; }
.portion.measured { fill: var(--ash); stroke: var(--ash); }
.portion.lit { filter: drop-shadow(0 0 2px var(--marker)) drop-shadow(0 0 3px var(--marker)); }
.contour-mark { fill: var(--paper); stroke: var(--ink); }
.contour-mark.lit { fill: var(--marker); }

/* A finger that moves sideways drags the break, and one that moves up or down scrolls the page. */
.plot svg { touch-action: pan-y pinch-zoom; }
.break { cursor: ew-resize; outline: none; }
.break .reach { fill: transparent; }
.break line { stroke: var(--ink); }
.break .grip { fill: var(--ink); }
.break:is(:hover, :focus-visible) .grip { stroke: var(--marker); stroke-width: 7; paint-order: stroke; }
.break text { fill: var(--paper); font-size: 12px; font-weight: 700; text-anchor: middle; pointer-events: none; }

.chart-note {
  position: absolute;
  padding: 1px 5px 3px;
  background: color-mix(in srgb, var(--paper) 88%, transparent);
  font: italic 15px/17px var(--font-heading);
  white-space: nowrap;
  translate: 0 -100%;
  pointer-events: none;
}
.chart-note button.figure { font-style: normal; font-weight: 700; pointer-events: auto; }
.chart-note strong, .equations strong { display: block; color: var(--tone); font: 700 12.5px/17px var(--font-sans); }

.chart-note.below { position: static; translate: none; }
.chart-note.below strong { display: inline; margin-right: 0.3em; }
.chart-note.one-line strong { display: inline; }
.leader { stroke: var(--faint-ink); }

.equations { display: flex; flex-wrap: wrap; gap: 0.5rem 1.5rem; font-size: 0.85rem; }
.equations p { flex: 1 1 22rem; padding-top: 0.3rem; border-top: 2px solid var(--tone); }

@media (width < 40rem), print {
  .leader { display: none; }
  .chart-note { position: static; white-space: normal; translate: none; }
  .chart-note strong { display: inline; margin-right: 0.3em; }
}
