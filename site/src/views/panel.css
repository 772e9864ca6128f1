.panel { width: min(780px, 100vw - 24px); max-width: none; background: var(--panel) }
header { display: flex; align-items: center; justify-content: space-between }
h2 { font-size: 1.6rem }
