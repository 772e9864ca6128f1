.baskets { display: flex; justify-content: center; gap: 12px }

.basket {
  flex: 0 1 290px;
  display: grid;
  grid-template: "seal name bags" auto "seal where where" auto "forecast forecast forecast" auto / auto 1fr auto;
  align-items: center;
  gap: 0 10px;
  min-width: 0;
  padding: 10px;
  border: 1px solid var(--border);
  border-radius: 14px;
  background: var(--panel);
  text-align: start;
  opacity: 1;
  touch-action: manipulation;
  transition: translate 0.15s, border-color 0.15s;
}
.basket:hover:not([aria-disabled="true"]) { border-color: var(--tint) }
.basket:active:not([aria-disabled="true"]) { translate: 0 2px }

.basket.hinted { border-color: var(--tint); box-shadow: 0 0 0 3px var(--tint), 0 0 22px var(--tint) }

.seal {
  grid-area: seal;
  width: 38px;
  height: 38px;
  border: 4px solid var(--tint);
  border-radius: 50%;
  background: var(--cream);
}
.name { grid-area: name; font: 700 1.15rem/1.1 var(--font-heading) }
.bags { grid-area: bags; width: 70px; height: 20px }
.hook { fill: var(--border) }
.whereabouts { grid-area: where; color: var(--muted-foreground); font-size: 0.82rem }

.forecast {
  grid-area: forecast;
  margin-top: 8px;
  padding: 6px 4px;
  border-radius: 8px;
  background: color-mix(in srgb, var(--tint) 45%, var(--shade));
  color: white;
  font-weight: 600;
  text-align: center;
}
.sol .forecast { background: var(--tint); color: var(--ink) }
[aria-disabled="true"] .forecast { background: var(--muted); color: var(--muted-foreground) }

@media (max-width: 1000px), (max-height: 620px) {
  .baskets { gap: 5px }
  .basket { grid-template: "seal name" auto "seal bags" auto "forecast forecast" 1fr / auto 1fr; gap: 0 4px; padding: 4px; border-radius: 11px }
  .seal { width: 26px; height: 26px; border-width: 3px }
  .name { font-size: 0.95rem }
  .bags { width: 46px; height: 14px }
  .whereabouts { position: absolute; width: 1px; height: 1px; overflow: hidden; clip-path: inset(50%) }
  .forecast { display: grid; align-items: center; min-height: 36px; margin-top: 3px; padding: 0 2px; font-size: 0.8rem; line-height: 1.1 }
}

@media (max-width: 720px), (max-height: 620px) {
  .baskets { gap: 3px }
  .basket { gap: 0 3px; padding: 2px; border-radius: 9px }
  .seal { width: 22px; height: 22px; border-width: 2px }
  .name { font-size: 0.8rem; line-height: 1 }
  .bags { width: 38px; height: 11px }
  .forecast { min-height: 28px; margin-top: 2px; padding: 0; border-radius: 6px; font-size: clamp(0.625rem, 3vw, 0.8rem) }
}

/* In a window that's wide and low, each card is a single row. */
@media (min-width: 721px) and (max-height: 620px) {
  .basket { grid-template: "seal name forecast" auto "seal bags forecast" auto / auto auto 1fr; padding: 3px }
  .forecast { min-height: 32px; margin: 0 0 0 3px }
}
