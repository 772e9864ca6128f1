.arrival {
  --star-size: 40px;
  display: flex;
  flex-wrap: wrap;
  align-items: center;
  justify-content: center;
  gap: 8px 28px;
  justify-self: center;
  min-height: 100px;
  padding: 10px 28px;
  border: 2px solid #e9b235;
  border-radius: 14px;
  background: var(--panel);
  animation: arrive 0.45s cubic-bezier(0.2, 1.4, 0.5, 1);
}
button:not(.primary) { border: 1px solid var(--input); background: none }
h3 { font-size: 1.6rem }

@keyframes arrive {
  from { opacity: 0; scale: 0.85 }
}

@media (prefers-reduced-motion: reduce) {
  .arrival { animation: none }
}

@media (max-width: 720px) {
  .arrival { --star-size: 26px; justify-self: stretch; gap: 4px 14px; padding: 6px }
  h3 { font-size: 1.2rem }
  hgroup p { margin: 0 }
}
