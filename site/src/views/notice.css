.notice {
  display: flex;
  align-items: center;
  justify-content: center;
  gap: 12px;
  min-height: 34px;
  font: italic 1.1rem/1.2 var(--font-heading);
  text-align: center;
}
.notice.urgent p { color: var(--primary-text); font-weight: 700 }
p { margin: 0 }
button { flex: none; font-family: var(--font-sans); font-style: normal }

@media (max-width: 720px), (max-height: 620px) {
  .notice { gap: 6px; min-height: 2.25em; font-size: clamp(0.8rem, 4vw, 0.95rem); line-height: 1.1 }
  button { height: 28px; min-height: 0; padding: 0 6px; font-size: 0.75rem }
}
