p { margin: 0 0 8px }
footer { align-items: center; margin-top: 12px }
footer p { margin: 0 auto 0 0 }
footer button { border: 1px solid var(--input); background: none }

/* From left to right a row has padding, a gap, its indent, its seal, a gap, its words, its arrow and
   padding. chart.stet sets --drop-height, --step and --seal-radius, since it draws with them too. */
.chart {
  --padding-left: 8px;
  --gap: 6px;
  --arrow-width: 32px;
  --padding-right: 4px;

  /* "Nova", "Home in 16" and "You're here" take about 200, and the rest is for wider fonts. */
  --words-width: 221px;
}

/* Only the chart scrolls, so the dialog's buttons stay in sight. It always shows three rows. */
.chart {
  --rest-of-window: 270px;
  container-type: inline-size;
  max-height: max(100dvh - var(--rest-of-window), 3 * var(--drop-height));
  overflow: auto;
  border: 1px solid var(--border);
  border-radius: var(--radius);
  background: var(--paper);
}

/* A row draws its own indent, as lines. The arrow that folds its branch goes at the far end. */
.chart .line { gap: 0; height: var(--drop-height); padding: 0 var(--padding-right) 0 var(--padding-left); border-radius: 0; cursor: pointer }
.chart .line :global(.tree-arrow) { order: 1; width: var(--arrow-width); height: 100%; margin-inline-start: auto; padding: 0 }
.chart .line :global(.tree-text) { overflow: visible }
.chart .line:has(.present) { background: color-mix(in srgb, var(--primary) 12%, transparent) }

.drop { position: relative; display: flex; align-items: center; gap: var(--gap); font-size: 0.8rem; line-height: 1.6 }
svg { flex: none }

/* The longest run's indent leaves room for the rest of its row, so nothing scrolls sideways. */
.indent {
  --rest-of-row: calc(
    var(--padding-left) + 2 * var(--gap) + var(--seal-radius) + var(--words-width)
      + var(--arrow-width) + var(--padding-right)
  );
  width: calc(var(--depth) * min(var(--step), (100cqw - var(--rest-of-row)) / var(--longest-run)));
  margin-left: var(--gap);
  overflow: visible;
}

/* A seal is pulled back until its middle is where the indent's lines end. */
.seal {
  width: calc(2 * var(--seal-radius));
  height: calc(2 * var(--seal-radius));
  margin-left: calc(-1 * (var(--gap) + var(--seal-radius)));
}

.words { display: flex; flex-wrap: wrap; align-items: center; gap: 0 var(--gap); white-space: nowrap }
.lines { fill: none; stroke: var(--input); stroke-width: 1.5; vector-effect: non-scaling-stroke }
.lines.run { stroke: var(--primary-text); stroke-width: 4 }
circle { fill: var(--cream); stroke: var(--tint); stroke-width: 2.5 }
.name { font: 1rem var(--font-heading) }
.present .name { font-weight: 700 }
.here { color: var(--primary-text); font-weight: 700 }

/* On a phone the chart takes all the room that it can, the emblems stand for the names, and
   "You're here" may go under the mark. So the words only need room for a mark, which is about 84. */
@media (max-width: 497px) {
  .chart { --words-width: 91px; margin-inline: -20px }
  .words { line-height: calc(var(--drop-height) / 2 - 1px) }
  .name { position: absolute; width: 1px; height: 1px; overflow: hidden; clip-path: inset(50%) }
}

@media (max-height: 500px) {
  .chart { --rest-of-window: 215px }
  .muted { display: none }
}
