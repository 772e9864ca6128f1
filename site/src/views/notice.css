.notice {
  display: flex;
  align-items: center;
  justify-content: center;
  gap: 12px;
  min-height: 34px;
  font: italic 1.1rem/1.2 var(--font-heading);
  text-align: center;
}
.notice.urgent p { color: var(--primary-text); font-weight: 700 }
button { flex: none; font-family: var(--font-sans); font-style: normal }

@media (max-width: 720px) {
  .notice { min-height: 38px; font-size: 0.95rem; line-height: 1.1 }
}
