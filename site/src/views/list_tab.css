.tools { margin-bottom: 0.75rem }
.whose { margin-bottom: 0.4rem; font-weight: 600 }
.load { margin-bottom: 0.4rem }
.unsure { display: block; line-height: 1.1; font-style: italic; color: var(--muted-foreground) }

@media screen {
  .order { max-height: 28rem }
}

@media print {
  .tools { display: none }

  /* The teams' column gets only the width that's left, unless something in it asks for more. */
  .unsure { min-width: 9rem }
}
