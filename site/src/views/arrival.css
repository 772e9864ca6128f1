.arrival {
  --star-size: 40px;
  display: flex;
  flex-wrap: wrap;
  align-items: center;
  justify-content: center;
  gap: 8px 28px;
  justify-self: center;
  min-height: 100px;
  padding: 10px 28px;
  border: 2px solid #e9b235;
  border-radius: 14px;
  background: var(--panel);
  animation: arrive 0.45s cubic-bezier(0.2, 1.4, 0.5, 1);
}
button:not(.primary) { border: 1px solid var(--input); background: none }
h3 { font-size: 1.6rem }

@keyframes arrive {
  from { opacity: 0; scale: 0.85 }
}

@media (prefers-reduced-motion: reduce) {
  .arrival { animation: none }
}

@media (max-width: 720px), (max-height: 620px) {
  .arrival { --star-size: 16px; flex-wrap: nowrap; gap: 6px; min-height: 0; padding: 3px 6px }
  h3 { font-size: 1rem; line-height: 1.1 }
  hgroup { gap: 0 }
  hgroup p { margin: 0; font-size: 0.75rem; line-height: 1.1 }
  .row { flex: none; gap: 2px 6px }
  .row > * { height: 30px; min-height: 0; padding: 0 6px; font-size: 0.8rem }
}

@media (max-width: 497px) {
  .arrival { justify-self: stretch; justify-content: space-between }
  .row { display: grid }
  .row > * { height: 26px }

  /* With three lines of message, the words are no taller than the buttons, so the pictures lose nothing. */
  h3 { line-height: 1 }
  hgroup p { line-height: 1.05 }
}
