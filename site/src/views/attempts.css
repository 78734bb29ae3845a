.attempts { --track-width: 7rem; }
.about { min-width: 9rem; padding-block: 0.35rem; white-space: normal; }
.as-dense-rock { white-space: normal; }
.about small, .as-dense-rock { display: block; color: var(--faint-ink); font-size: 0.78rem; font-weight: 400; line-height: 1.3; }
.attempt-buttons { display: inline-flex; }
.attempt-buttons:focus-visible { outline: 2px solid var(--ink); }
