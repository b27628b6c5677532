.name { min-width: 11.5rem; padding-block: 0.2rem; white-space: normal }
.name button { margin-right: 0.5rem; font-weight: 600; text-align: start }
.name small { display: block; color: var(--muted-foreground); font-weight: 400 }
.best { background: var(--rattan); color: #3a2500 }

.guarantee { display: inline-flex; align-items: center; gap: 1px }
.guarantee b { order: 1; min-width: 1.1rem; text-align: end; font-size: 1.05rem }
.guarantee img { width: 14px; max-width: none }

.finish { display: inline-grid; gap: 0.3rem; width: 5.5rem; margin-right: 0.4rem; font-variant-numeric: tabular-nums }
.track { position: relative; height: 6px; border-radius: 3px; background: var(--secondary); print-color-adjust: exact }
.used { position: absolute; inset-block: 0; left: 0; border-radius: 3px; background: var(--success-mark) }
.late .used { background: var(--destructive) }
.closing { position: absolute; inset-block: -3px; width: 2px; background: var(--foreground) }

@media (width >= 48rem) {
  .formats :global(:is(th, td):not(:first-child)) { padding-inline: 0.6rem 0.3rem }
}

/* Where the table is narrowest, the balls make way for two badges that say "Over the daily limit". */
@media (48rem <= width < 57rem), (72rem <= width < 79rem) {
  .limited .name { min-width: 6.5rem }
  .limited .guarantee :is(img, span) { display: none }
}
