/* The page is as wide as lets the pictures and the controls all fit the window's height. */
.page {
  max-width: clamp(860px, (100dvh - 292px) * 2.34 + 48px, 1700px);
  margin: auto;
  padding: 0 16px 8px;
}

header { display: flex; align-items: center; gap: 4px; padding: 4px 0; border-bottom: 1px solid #8a704033 }
header img { width: 28px; height: 28px }
h1 { flex: 1; margin: 0; font-size: 1.15rem; font-style: italic; line-height: 1.05 }
header [aria-pressed]:not(:hover) { background: none }
#tour-stars { margin-inline-end: 10px; color: var(--muted-foreground); font-size: 0.9rem }

main { display: grid; grid-template-columns: minmax(0, 1fr); gap: 8px; padding-top: 8px }
.pictures { display: grid; grid-template-columns: 1fr 1fr; gap: 16px }
.controls { display: grid; grid-template-columns: minmax(0, 1fr); gap: 6px }

/* In an upright window the pictures stack, and the controls stay under the thumb. */
@media (orientation: portrait) {
  .pictures {
    grid-template-columns: minmax(0, max(290px, (100dvh - 290px) * 0.586));
    justify-content: center;
    gap: 6px;
  }
  .controls { position: sticky; bottom: 0; gap: 2px; padding-bottom: 6px; background: var(--paper) }
}

@media (max-width: 720px) {
  .page { padding: 0 8px }
  h1 { font-size: 1rem }
  main { gap: 6px; padding-top: 6px }
}
