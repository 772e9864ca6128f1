.baskets { display: flex; justify-content: center; gap: 12px }

.basket {
  flex: 0 1 290px;
  display: grid;
  grid-template: "seal name bags" auto "seal where where" auto "plate plate plate" auto / auto 1fr auto;
  align-items: center;
  gap: 0 10px;
  min-width: 0;
  padding: 10px;
  border: 1px solid var(--border);
  border-radius: 14px;
  background: var(--panel);
  text-align: start;
  opacity: 1;
  touch-action: manipulation;
  transition: translate 0.15s, border-color 0.15s;
}
.basket:hover:not([aria-disabled="true"]) { border-color: var(--tint) }
.basket:active:not([aria-disabled="true"]) { translate: 0 2px }

.basket.hinted { border-color: var(--tint); box-shadow: 0 0 0 3px var(--tint), 0 0 22px var(--tint) }

.seal {
  grid-area: seal;
  width: 38px;
  height: 38px;
  border: 4px solid var(--tint);
  border-radius: 50%;
  background: var(--cream);
}
.name { grid-area: name; font: 700 1.15rem/1.1 var(--font-heading) }
.bags { grid-area: bags; width: 70px; height: 20px }
.hook { fill: var(--border) }
.whereabouts { grid-area: where; color: var(--muted-foreground); font-size: 0.82rem }

/* A plate always has room for a mark, so that the pictures hold still when one appears. */
.plate {
  --corner: 8px;
  grid-area: plate;
  display: grid;
  grid-template-rows: 1fr;
  align-items: center;
  min-height: 38px;
  margin-top: 4px;
  border-radius: var(--corner);
  background: color-mix(in srgb, var(--tint) 45%, var(--shade));
  color: white;
  font-weight: 600;
  text-align: center;
}
.plate .band { padding: 0; border-radius: 0 0 var(--corner) var(--corner); font-size: 0.9em; line-height: 16px }
.sol .plate { background: var(--tint); color: var(--ink) }
[aria-disabled="true"] .plate { background: var(--muted); color: var(--muted-foreground) }

@media (max-width: 1000px), (max-height: 620px) {
  .baskets { gap: 5px }
  .basket { grid-template: "seal name" auto "seal bags" auto "plate plate" 1fr / auto 1fr; gap: 0 4px; padding: 4px; border-radius: 11px }
  .seal { width: 26px; height: 26px; border-width: 3px }
  .name { font-size: 0.95rem }
  .bags { width: 46px; height: 14px }
  .whereabouts { position: absolute; width: 1px; height: 1px; overflow: hidden; clip-path: inset(50%) }
  .plate { min-height: 36px; margin-top: 3px; font-size: 0.8rem; line-height: 1.1 }
}

@media (max-width: 720px), (max-height: 620px) {
  .baskets { gap: 3px }
  .basket { gap: 0 3px; padding: 2px; border-radius: 9px }
  .seal { width: 22px; height: 22px; border-width: 2px }
  .name { font-size: 0.8rem; line-height: 1 }
  .bags { width: 38px; height: 11px }
  .plate { --corner: 6px; min-height: 36px; margin-top: 1px; font-size: clamp(0.625rem, 2.8vw, 0.8rem) }
  .plate .band { font-size: 1em; line-height: 13px }
}

/* In a window that's wide and low, each card is a single row. */
@media (min-width: 721px) and (max-height: 620px) {
  .basket { grid-template: "seal name plate" auto "seal bags plate" auto / auto auto 1fr; padding: 3px }
  .plate { min-height: 32px; margin: 0 0 0 3px }
}
