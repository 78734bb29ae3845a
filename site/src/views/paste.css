textarea { min-height: 9rem; max-height: 40dvh; font-family: ui-monospace, monospace; }
.mistakes { display: grid; gap: 0.25rem; font-size: 0.9rem; }
