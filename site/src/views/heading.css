header { display: flex; align-items: center; gap: 4px 24px }
hgroup { flex: 1; gap: 0 }
h2 { font-size: 1.65rem; line-height: 1.15 }
h2 small { margin-inline-start: 6px; color: var(--muted-foreground); font: 0.85rem var(--font-sans); letter-spacing: 0; white-space: nowrap }
hgroup p { margin: 0 }

.score { display: flex; gap: 18px; text-align: center }
dt { color: var(--muted-foreground); font-size: 0.72rem; letter-spacing: 0.06em; text-transform: uppercase }
dd { margin: 0; font-size: 1.6rem; font-weight: 700; line-height: 1 }
dd.over { color: var(--primary-text) }

.tools { display: flex; gap: 6px }
.tools button { border: 1px solid var(--border); background: var(--panel) }
.tools button:hover:enabled { border-color: var(--primary) }

/* The price takes no room of its own, so nothing moves between the two presses. */
.hint { position: relative }
.price {
  position: absolute;
  inset: -7px -4px auto auto;
  padding: 0 5px;
  border-radius: 8px;
  background: #f5c451;
  color: var(--ink);
  font-size: 0.8rem;
  font-weight: 700;
  letter-spacing: 1px;
  line-height: 16px;
  white-space: nowrap;
}

@media (max-width: 720px), (max-height: 620px) {
  header { display: grid; grid-template-columns: 1fr auto auto; gap: 2px 8px }
  hgroup { display: contents }
  hgroup p { grid-area: 2 / 1 / 3 / 4; font-size: 0.82rem; line-height: 1.25 }
  h2 { font-size: clamp(0.85rem, 4.4vw, 1.15rem); line-height: 1.05 }
  h2 small { display: block; margin: 0; font-size: 0.72rem }
  .score { gap: 6px; margin: 0 }
  dt { font-size: 0.62rem; letter-spacing: 0; line-height: 1.2 }
  dd { font-size: 1.2rem }
  .tools { gap: 3px }
  .tools button { width: clamp(32px, 10vw, 40px); height: 32px; min-width: 0; min-height: 0; padding: 0 }
  .label { position: absolute; width: 1px; height: 1px; overflow: hidden; clip-path: inset(50%) }
  .price { inset: auto 0 0; padding: 0; border-radius: 0 0 9px 9px; font-size: 0.72rem; line-height: 13px }
  .tools .hint:has(.price) { padding-bottom: 12px }
}

/* The note folds away into the help. */
@media (max-width: 720px) and (max-height: 740px), (max-height: 620px) {
  hgroup p { display: none }
}
