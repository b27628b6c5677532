.numbers { display: grid; grid-template-columns: 1fr 1fr; gap: 1.1rem 0.75rem }

.stepper { position: relative; display: grid; grid-template-columns: auto minmax(0, 1fr) auto; gap: 0.3rem 0; align-items: center }
.stepper label { grid-column: 1 / -1; font-weight: 600 }
.stepper button, .stepper input { height: 2.6rem; border: 1px solid var(--border); background: var(--paper) }
.stepper button { border-radius: 10px 0 0 10px; border-right: 0 }
.stepper input + button { border-radius: 0 10px 10px 0; border-left: 0; border-right: 1px solid var(--border) }

.stepper input {
  width: 100%;
  min-width: 0;
  padding: 0;
  border-inline: 0;
  border-radius: 0;
  box-shadow: none;
  font-size: 1.25rem;
  font-weight: 700;
  text-align: center;
}

.stepper input:invalid { color: var(--destructive); background: var(--destructive-soft) }
/* The message takes no room, so that nothing moves under the pointer when it goes. */
.range { display: none; position: absolute; top: 100%; margin: 0; line-height: 1.2; color: var(--destructive) }
.stepper:has(:invalid) .range { display: block }

.limit { grid-column: 1 / -1; display: flex; gap: 0.5rem; align-items: center; justify-content: space-between }
.limit label { font-weight: 600 }
.limit select { width: 7rem }
.third { grid-column: 1 / -1; margin-top: -0.4rem; font-weight: 600 }

.hint { font-size: 0.8rem; line-height: 1.4; color: var(--muted-foreground) }

.week { display: grid; gap: 0.5rem; margin-top: -0.4rem }
.hours { display: grid; grid-template-columns: 1fr auto auto auto; gap: 0.25rem; align-items: center }
.hours:last-child { padding-top: 0.6rem; margin-top: 0.1rem; border-top: 1px solid var(--border) }
.hours select { width: 5.3rem; padding-inline: 0.5rem 1.6rem; font-variant-numeric: tabular-nums }
.hours span { color: var(--muted-foreground) }

/* Above the results on a tablet, the form has room for two columns. */
@media (44rem <= width < 72rem) {
  aside.panel { grid-template-columns: 1fr 1fr; column-gap: 2.5rem }
  .eyebrow { display: none }
  .week { grid-area: 1 / 2 / 3; margin: 0 }
}
