.page {
  display: grid;
  grid-template-columns: 20.5rem minmax(0, 1fr);
  gap: 1.1rem;
  align-items: start;
  max-width: 88rem;
  margin: auto;
  padding: 1.1rem 1.25rem 3rem;
}

header { grid-column: 1 / -1; display: flex; align-items: center; gap: 0.8rem }
hgroup { flex: 1; gap: 0 }
h1 { font-size: 1.45rem; letter-spacing: -0.02em }

main { display: grid; grid-template-columns: minmax(0, 1fr); gap: 1.1rem; padding: 0 }
.pair { display: grid; grid-template-columns: repeat(auto-fit, minmax(min(26rem, 100%), 1fr)); gap: 1.1rem }

@media (height >= 36rem) and (width >= 72rem) {
  .setup { position: sticky; top: 1.1rem }
}

@media (width < 72rem) {
  .page { grid-template-columns: minmax(0, 1fr); padding-inline: 0.75rem }
}

@media (width < 40rem) {
  h1 { font-size: 1.15rem }
  hgroup p { display: none }
  header img { width: 2rem; height: 2rem }
  header :global(button span) { position: absolute; clip-path: inset(50%); width: 1px; overflow: hidden }
}

/* A printout is the timetable alone, to pin up in the hall. */
@media print {
  .page { display: block; padding: 0 }
  .page > header, .setup, .pair, main > :global(section:not(#timetable)), main :is(button, label) { display: none }
}
