.chart { overflow-x: auto; padding-bottom: 0.3rem }
.days { display: grid; gap: 1rem; padding-right: 1rem }
.day { display: grid; grid-template-columns: 5.3rem minmax(0, 1fr); row-gap: 2px }

/* The names stay in view while the lanes scroll. */
h3, .court { position: sticky; left: 0; z-index: 2; background: var(--card) }
h3 { width: 4.1rem; font-size: 0.85rem }
.court { display: flex; align-items: center; font-size: 0.8rem; color: var(--muted-foreground) }

.hours { position: relative; height: 1.3rem; container-type: inline-size; color: var(--muted-foreground) }
.hours span { position: absolute; top: 0.2rem; translate: -50%; font-size: min(0.7rem, 32cqi / var(--hours)) }

.lane {
  position: relative;
  height: 3.6rem;
  background-color: var(--paper);
  background-image: linear-gradient(to right, var(--border) 1px, transparent 1px);
}

.unused { grid-column: 2; padding: 0.6rem; background: var(--paper); color: var(--muted-foreground) }

.closed {
  position: absolute;
  inset-block: -1px;
  background: repeating-linear-gradient(135deg, var(--border) 0 2px, var(--card) 2px 7px);
}

.closed.deadline { border-left: 2px solid var(--destructive) }

.match {
  position: absolute;
  inset-block: 1px;
  display: grid;
  align-content: center;
  overflow: hidden;
  container-type: inline-size;
  border: 1px solid var(--card);
  border-radius: 7px;
  line-height: 1.2;
  white-space: nowrap;
  cursor: default;
}

/* Text shrinks by its number of letters sooner than lose one, since "W137" would pass for "W13". */
.match > * { padding-inline: min(0.25rem, 6cqi) }
.match b { font-size: min(0.8rem, 16cqi, 140cqi / (var(--home) + 1 + var(--away))); letter-spacing: -0.02em }

.match small {
  display: flex;
  justify-content: space-between;
  font-size: min(0.65rem, 145cqi / (5 + var(--letters, 3)));
  color: inherit;
}

.match .letter { display: none; font-size: min(0.7rem, 85cqi); font-weight: 700 }

/* A narrow match keeps its number, its sides and its group's letter. The rest is in its tooltip. */
@container (width < 3.7rem) {
  .match .roomy { display: none }
  .match .letter { display: block }
  .match b { font-size: min(0.68rem, 140cqi / max(4, var(--home), var(--away))); white-space: normal }
  .match small { font-size: min(0.65rem, 140cqi / max(4, var(--letters))) }
}

.match.final { background: var(--rattan); color: #3a2500 }
.match.late { background: light-dark(#b3261e, #8c1d18); color: #fff }
.match.faded { opacity: 0.22 }
.match.possible { outline: 2px dashed var(--foreground); outline-offset: -3px }
.match.added { z-index: 1; outline: 2px solid var(--foreground); outline-offset: -2px }

@media print {
  .days { min-width: 0 !important }
  .day { break-inside: avoid }
  .closed { print-color-adjust: exact }
}
