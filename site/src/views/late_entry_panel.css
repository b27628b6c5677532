.change { display: grid; grid-template-columns: 1fr auto 1fr; gap: 0.6rem; align-items: center }

.summary {
  display: grid;
  gap: 0.2rem;
  justify-items: start;
  align-content: start;
  align-self: stretch;
  padding: 0.9rem 1rem;
  border-radius: 12px;
  background: var(--paper);
}

.summary b { font-size: 1.5rem; line-height: 1.2 }
.summary :global(.badge) { margin-inline: 0; white-space: normal }
.advice { font-weight: 600 }

@media (width < 40rem) {
  .change { gap: 0.2rem }
  .summary { padding: 0.7rem }
  .summary b { font-size: 1.15rem }
}
