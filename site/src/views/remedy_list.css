.remedies { display: grid; gap: 0.6rem; padding: 0.8rem 1rem; border-radius: 12px; background: var(--warning-soft) }
.row:empty { display: none }
button { border: 1px solid var(--input); background: var(--card) }
button:hover { background: var(--accent) }

@media print {
  .remedies { margin-bottom: 1rem }
  .row, b { display: none }
}
