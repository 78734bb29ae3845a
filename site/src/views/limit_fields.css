.limits { display: flex; flex-wrap: wrap; gap: 0.6rem 1.5rem; }
.limits > div { flex: 1 1 22rem; }
.limits label.inline input { width: 6.5rem; }
.limits p { margin-top: 0.25rem; font-size: 0.85rem; }
.lit input { background: var(--pale-marker); }
