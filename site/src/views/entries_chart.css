.bars { display: grid; grid-auto-columns: minmax(0, 1fr); grid-auto-flow: column; gap: 3px; height: 210px }

button { display: flex; flex-direction: column; justify-content: end; align-items: center; gap: 0.2rem; border-radius: 6px }
button:hover { background: var(--paper) }

.bar { flex: none; width: 100%; min-height: 2px; border-radius: 5px 5px 0 0; background: light-dark(#9fcfc0, #2c6a5b); transition: height 150ms }
.mark { flex: none; width: 1.1rem; border-radius: 50%; font-size: 0.8rem; font-weight: 700; line-height: 1.1rem; text-align: center; color: var(--court); background: var(--rattan) }
small { color: var(--muted-foreground) }

[aria-pressed="true"] .bar { background: var(--rattan) }
[aria-pressed="true"] small { font-weight: 700; color: var(--foreground) }
