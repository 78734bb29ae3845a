/* --pixel is one screen pixel in the map's units, so lines keep their weight at any zoom. */
.map { --land: light-dark(#f4edda, #27241f); position: relative; outline: 1px solid var(--rule); }
.map svg[role="group"] { display: block; width: 100%; background: var(--land); user-select: none; print-color-adjust: exact; }

.map .sea { fill: light-dark(#cfe0e2, #1d3037); stroke: light-dark(#8fb0b7, #3f6370); stroke-width: var(--pixel); }
.map .relief { fill: #a5813c14; stroke: #a5813c40; stroke-width: calc(0.7 * var(--pixel)); }
.map .town { fill: var(--faint-ink); }
.map .place-name { fill: var(--faint-ink); font: italic 14px var(--font-heading); }
.map .vent { fill: var(--ink); stroke: var(--land); }
.map .place-name, .map .reading text { paint-order: stroke; stroke: var(--land); stroke-width: 2.5px; stroke-opacity: 0.75; stroke-linejoin: round; }

.map .deposit { fill: var(--ash); fill-opacity: 0.1; }
.map .bare { fill: var(--land); }
.map .distant { fill-rule: evenodd; opacity: 0.17; }

.map .contour, .map .contour-label, .map .reading { cursor: pointer; }
.map .contour .line { fill: none; stroke: var(--ink); stroke-width: calc(1.1 * var(--pixel)); }
.map .contour .halo { fill: none; stroke: transparent; stroke-width: calc(8 * var(--pixel)); transition: stroke 0.15s; }
.map .contour:hover .halo { stroke: var(--pale-marker); }
.map .contour.lit .halo { stroke: var(--marker); }
.map .contour.dropped .line { stroke: var(--faint-ink); stroke-dasharray: calc(4 * var(--pixel)); }

.map .contour-label rect { fill: var(--ink); }
.map .contour-label text { fill: var(--paper); font-size: 10.5px; font-weight: 700; text-anchor: middle; }
.map .contour-label.dropped rect { fill: var(--land); stroke: var(--faint-ink); }
.map .contour-label.dropped text { fill: var(--faint-ink); text-decoration: line-through; }

.map .reading { fill: var(--ink); font-size: 11px; }
.map .reading.lit text { translate: 6px; font-weight: 700; }
.map .reading .halo { fill: transparent; }
.map .reading.lit .halo { fill: var(--marker); stroke: var(--ink); }

.map .sketch { fill: var(--inner); fill-opacity: 0.1; stroke: var(--inner); stroke-width: calc(2 * var(--pixel)); }
.map .handle { fill: var(--raised); stroke: var(--inner); stroke-width: 2; }
.map .handle .reach { fill: transparent; stroke: none; }
.map .handle[role] { cursor: move; outline: none; }
.map .handle[role]:is(:hover, :focus-visible) { fill: var(--inner); }
.map .pencil { stroke: var(--inner); stroke-width: 2.5; outline: none; opacity: 0; pointer-events: none; }
.map .pencil:focus { opacity: 1; }
.map .drawing-surface { fill: transparent; cursor: crosshair; }
.map svg:has(.drawing-surface, .handle) { touch-action: none; }

.map-tools { display: flex; flex-wrap: wrap; gap: 0.5rem 1rem; align-items: center; min-height: 3.2rem; }
.map-tools .hint { flex: 1 1 14rem; }

.key select { width: auto; max-width: 11rem; min-height: 0; height: auto; margin-left: auto; padding-block: 0; font-size: inherit; }

.scale-bar {
  position: absolute;
  bottom: 0.7rem;
  left: 0.8rem;
  font-size: 0.75rem;
  white-space: nowrap;
  pointer-events: none;
}

/* A browser rounds a box to whole pixels, which can be 2% of the bar. So it's drawn long and shrunk. */
.scale-bar::after { content: ""; display: block; width: 2000%; border-bottom: 3px solid; transform: scaleX(0.05); transform-origin: left; }

@media (width < 40rem) {
  .map .town, .map .place-name { display: none; }
  .map .reading { font-size: 10px; }
}
