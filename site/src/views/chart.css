p { margin: 0 0 8px }
footer { align-items: center; margin-top: 12px }
footer p { margin: 0 auto 0 0 }
footer button { border: 1px solid var(--input); background: none }

/* Only the chart scrolls, so the dialog's buttons stay in sight. */
.chart { container-type: inline-size; max-height: max(100dvh - 270px, 108px); overflow: auto; border: 1px solid var(--border); border-radius: var(--radius); background: var(--paper) }

/* A row draws its own indent, as lines. The arrow that folds its branch goes at the far end. */
.chart .line { gap: 0; height: 36px; padding: 0 4px 0 8px; border-radius: 0; cursor: pointer }
.chart .line :global(.tree-arrow) { order: 1; width: 32px; height: 100%; margin-inline-start: auto; padding: 0 }
.chart .line :global(.tree-text) { overflow: visible }
.chart .line:has(.present) { background: color-mix(in srgb, var(--primary) 12%, transparent) }

.drop { position: relative; display: flex; align-items: center; gap: 6px; font-size: 0.8rem; line-height: 1.6 }
svg { flex: none }

/* The longest run's indent leaves room for the rest of its row, so nothing scrolls sideways. */
.indent {
  --rest-of-row: 290px;
  width: calc(var(--depth) * min(18px, (100cqw - var(--rest-of-row)) / var(--longest-run)));
  margin-left: 6px;
  overflow: visible;
}
.seal { width: 26px; height: 26px; margin-left: -19px }
.words { display: flex; flex-wrap: wrap; align-items: center; gap: 0 6px; white-space: nowrap }
.lines { fill: none; stroke: var(--input); stroke-width: 1.5; vector-effect: non-scaling-stroke }
.lines.run { stroke: var(--primary-text); stroke-width: 4 }
circle { fill: var(--cream); stroke: var(--tint); stroke-width: 2.5 }
.name { font: 1rem var(--font-heading) }
.present .name { font-weight: 700 }
.here { color: var(--primary-text); font-weight: 700 }

/* On a phone the chart takes all the room that it can, the emblems stand for the names, and
   "You're here" may go under the mark. */
@media (max-width: 497px) {
  .chart { margin-inline: -20px }
  .indent { --rest-of-row: 160px }
  .words { line-height: 17px }
  .name { position: absolute; width: 1px; height: 1px; overflow: hidden; clip-path: inset(50%) }
}

@media (max-height: 500px) {
  .chart { max-height: max(100dvh - 215px, 108px) }
  .muted { display: none }
}
