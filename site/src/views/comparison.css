.track { position: relative; width: min(var(--track-width, 22rem), 42vw); }

/* This marks the current answer on every bar. */
.benchmark { position: absolute; inset-block: -0.55rem; border-left: 1.5px solid var(--ink); }

.caution { font-size: 0.78rem; font-weight: 700; line-height: 1.3; }
