.tools { margin-bottom: 0.75rem }
.whose { margin-bottom: 0.4rem; font-weight: 600 }
.load { margin-bottom: 0.4rem }
.unsure { display: block; line-height: 1.1; font-style: italic; color: var(--muted-foreground) }

@media screen {
  .order { max-height: 28rem }
}

@media print {
  .tools { display: none }

  /* The screen's widths would leave no room for the teams, so each column goes by its text. Only a
     mark can go on a second line. */
  .order { margin-inline: 0; padding-inline: 0 }
  .order :global(th) { width: auto }
  .order :global(td) { height: auto; vertical-align: baseline; white-space: normal }
  span { white-space: nowrap }
}
