/* The summaries lie one above the other, since half of the panel is too narrow for a badge. */
.change { display: grid; gap: 0.3rem; justify-items: center }

.summary {
  display: flex;
  flex-wrap: wrap;
  gap: 0.2rem 1rem;
  align-items: center;
  justify-content: space-between;
  justify-self: stretch;
  padding: 0.8rem 1rem;
  border-radius: 12px;
  background: var(--paper);
}

.summary > div { display: grid; gap: 0.2rem; justify-items: start }
.summary > div:last-child { flex: 0 1 12.5rem }
.summary b { font-size: 1.5rem; line-height: 1.2 }
.summary :global(.badge) { margin-inline: 0 }
.advice { font-weight: 600 }

@media (width < 40rem) {
  .summary { padding: 0.7rem }
  .summary b { font-size: 1.15rem }
}
