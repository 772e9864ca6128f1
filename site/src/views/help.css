.goal { font: italic 1.2rem/1.3 var(--font-heading) }
.note { display: none }
.sheets { display: grid; grid-template-columns: 2fr 1fr; align-items: start; gap: 32px }
ol, ul { display: grid; gap: 6px; margin: 0; padding-inline-start: 1.3em }
ol { gap: 14px }
ol li::marker { color: var(--primary-text); font-weight: 700 }
ul { color: var(--muted-foreground); font-size: 0.9rem }
h3 { margin: 0 0 -12px; font-size: 1.1rem }

@media (max-width: 720px) {
  .sheets { grid-template-columns: 1fr; gap: 16px }
}

/* The heading has no room for the flight's note. */
@media (max-width: 720px) and (max-height: 740px), (max-height: 620px) {
  .note { display: block }
}
