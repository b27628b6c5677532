@import "stet/look";

/* The green of a takraw court, with the gold of a rattan ball. */
@palette { color: #0f6b58; gray: warm }

:root {
  --radius: 10px;
  --paper: light-dark(#f7f3ea, #100f0e);
  --court: #0d4a40;
  --rattan: #f0bd5a;
}

html, body { background: var(--paper) }

.panel {
  display: grid;
  grid-template-columns: minmax(0, 1fr);
  gap: 1rem;
  align-content: start;
  padding: 1.25rem;
  scroll-margin: 1rem;
  border: 1px solid var(--border);
  border-radius: 16px;
  background: var(--card);
  --row-background: var(--card);
}

.panel:focus { outline: none }
.panel :where(h2, h3, p) { margin: 0 }
.panel h2 { font-size: 1.2rem }

.eyebrow {
  font-size: 0.75rem;
  font-weight: 700;
  letter-spacing: 0.07em;
  text-transform: uppercase;
  color: var(--muted-foreground);
}

/* Colors something by its stage, which sets --hue and --shade. */
.tinted {
  background: light-dark(
    oklch(calc(0.9 - 0.09 * var(--shade)) calc(0.075 + 0.025 * var(--shade)) var(--hue)),
    oklch(calc(0.35 + 0.075 * var(--shade)) calc(0.07 + 0.02 * var(--shade)) var(--hue))
  );
  color: light-dark(oklch(0.3 0.07 var(--hue)), oklch(0.94 0.04 var(--hue)));
  print-color-adjust: exact;
}

.panel > header { display: flex; flex-wrap: wrap; gap: 0.6rem 1rem; align-items: center }
.panel > header hgroup { flex: 1 1 18rem }

@media print {
  html, body { background: none }
  .panel { display: block; padding: 0; border: 0 }
  .panel > header { margin-bottom: 1rem }
  [role="tablist"] { display: none }
}
