/* The page is as tall as the window. The pictures shrink to the height that everything else leaves,
   and the page is about as wide as they then are. */
.page {
  display: flex;
  flex-direction: column;
  height: 100dvh;
  max-width: clamp(860px, (100dvh - 292px) * 2.34 + 48px, 1700px);
  margin: auto;
  padding: 0 16px 8px;
}

header { display: flex; align-items: center; gap: 4px; padding: 4px 0; border-bottom: 1px solid #8a704033 }
header img { width: 28px; height: 28px }
h1 { flex: 1; margin: 0; font-size: 1.15rem; font-style: italic; line-height: 1.05 }
header [aria-pressed]:not(:hover) { background: none }
#tour-stars { margin-inline-end: 10px; color: var(--muted-foreground); font-size: 0.9rem }

/* The look gives a pressed button colors that only show on a fill. Sound's icon tells its state. */
@media (forced-colors: active) {
  header [aria-pressed] { forced-color-adjust: auto; border-color: ButtonText; background: none; color: ButtonText }
}

main { --breathing: 8px; display: flex; flex-direction: column; gap: var(--breathing); min-height: 0; padding-top: var(--breathing) }
.controls { display: grid; grid-template-columns: minmax(0, 1fr); gap: 6px }

/* Each picture is 680 by 580. Any smaller than 185 pixels high, its labels couldn't be read, so in
   a window that's too small for that the page scrolls instead. */
.pictures {
  --across: 2;
  --down: 1;
  --between: 16px;
  container-type: size;
  display: flex;
  align-items: center;
  justify-content: center;
  gap: var(--between);
  aspect-ratio: calc(680 * var(--across)) / calc(580 * var(--down));
  min-height: calc((185px + var(--between)) * var(--down) - var(--between));
}

.frame {
  container: picture / inline-size;
  width: min(
    (100cqw + var(--between)) / var(--across) - var(--between),
    ((100cqh + var(--between)) / var(--down) - var(--between)) * 680 / 580
  );
}

@media (max-aspect-ratio: 7 / 8) {
  .pictures { --across: 1; --down: 2; flex-direction: column }
}

@media (max-width: 720px), (max-height: 620px) {
  .page { padding: 0 4px 4px }
  header { gap: 0; padding: 0 }
  header img { width: 24px; height: 24px }
  header button { height: 32px; min-height: 0 }
  h1 { font-size: 0.85rem }
  main { --breathing: 3px }
  .pictures { --between: 4px }
  .controls { gap: 2px }
}
