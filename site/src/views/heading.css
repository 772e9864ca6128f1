header { display: flex; align-items: center; gap: 4px 24px }
hgroup { flex: 1; gap: 0 }
h2 { font-size: 1.65rem; line-height: 1.15 }
h2 small { margin-inline-start: 6px; color: var(--muted-foreground); font: 0.85rem var(--font-sans); letter-spacing: 0; white-space: nowrap }
hgroup p { margin: 0 }

.score { display: flex; gap: 18px; text-align: center }
dt { color: var(--muted-foreground); font-size: 0.72rem; letter-spacing: 0.06em; text-transform: uppercase }
dd { margin: 0; font-size: 1.6rem; font-weight: 700; line-height: 1 }
dd.over { color: var(--primary-text) }

.tools { display: flex; gap: 6px }
.tools button { border: 1px solid var(--border); background: var(--panel) }
.tools button:hover:enabled { border-color: var(--primary) }
