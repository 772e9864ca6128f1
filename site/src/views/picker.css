h3 { margin-bottom: 6px; font-size: 1.1rem; text-transform: capitalize }

.tickets { display: grid; grid-template-columns: repeat(6, 1fr); gap: 8px }

.ticket {
  --input: var(--ink);
  display: grid;
  justify-items: center;
  align-content: space-between;
  gap: 2px;
  min-height: 100px;
  padding: 8px 6px;
  border-radius: 12px;
  background: linear-gradient(in oklch, color-mix(in srgb, var(--sky-top) 75%, white), var(--sky-bottom));
  color: var(--ink);
  text-align: center;
  transition: translate 0.15s;
}
.ticket:hover { translate: 0 -2px }
.ticket[aria-current] { box-shadow: 0 0 0 3px var(--primary) }
.numeral { font: 700 1.5rem/1 var(--font-heading) }
strong { font-size: 0.82rem; line-height: 1.15 }

.beyond { display: flex; flex-wrap: wrap; gap: 8px }
.beyond button { flex: 1; min-height: 46px; border: 1px solid var(--border); background: var(--paper) }
.beyond button:hover { border-color: var(--primary) }

@media (max-width: 720px) {
  .tickets { grid-template-columns: repeat(3, 1fr) }
  .ticket { padding-inline: 2px }
}
