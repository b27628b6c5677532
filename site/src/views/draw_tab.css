.groups { display: flex; flex-wrap: wrap; gap: 0.6rem }
.groups:not(:empty) + .bracket { margin-top: 1.25rem }
.group { flex: 0 1 auto; min-width: 10rem; padding: 0.6rem 0.8rem 0.8rem; border-radius: 12px }
.group p { display: flex; gap: 1rem; justify-content: space-between; align-items: baseline }
.group small { color: inherit }
.group ul { display: flex; flex-wrap: wrap; gap: 0.3rem; margin: 0.4rem 0 0; padding: 0; list-style: none }

.group li {
  display: grid;
  place-items: center;
  width: 2rem;
  height: 2rem;
  margin: 0;
  border-radius: 50%;
  background: var(--card);
  font-weight: 700;
}

.bracket, .bronze { --tie: 10.6rem }
.bracket { --link: 0.8rem; --line: 1.5px solid var(--input); display: grid; justify-content: start; overflow-x: auto }
.rounds { display: flex; gap: calc(2 * var(--link)); margin-bottom: 0.3rem }
.rounds span { flex: none; width: var(--tie) }

/* Branches line up on the right, so a match that follows two byes still lands in its own round. */
.branch { position: relative; display: flex; justify-content: end; align-items: center }
.feeders { position: relative; display: grid; grid-auto-rows: 1fr; margin-right: var(--link) }
.feeders:empty { display: none }
.feeders > .branch { padding-right: var(--link) }

.feeders::after, .feeders > .branch::after { content: ""; position: absolute; width: var(--link) }
.feeders::after { top: 50%; left: 100%; border-top: var(--line) }
.feeders > .branch::after { right: 0; height: 50%; border-right: var(--line) }
.feeders > .branch:first-child::after { top: 50%; border-top: var(--line) }
.feeders > .branch:nth-child(2)::after { top: 0; border-bottom: var(--line) }
.feeders > .branch:only-child::after { border-right: 0 }

.tie {
  flex: none;
  width: var(--tie);
  margin-block: 0.25rem;
  padding: 0.35rem 0.6rem;
  border: 1px solid var(--border);
  border-radius: 9px;
  background: var(--paper);
}

.tie.final { border: 2px solid var(--rattan) }
.tie p { display: flex; justify-content: space-between; align-items: baseline; font-weight: 600; line-height: 1.4 }
.tie small { font-size: 0.72rem; font-weight: 400; color: var(--muted-foreground); white-space: nowrap }

.bronze { margin-top: 1rem; padding-top: 0.8rem; border-top: 1px solid var(--border) }

/* Paper doesn't scroll, and is wide enough for three and a half rounds at their full size. */
@media print {
  .bracket { zoom: min(1, 3.5 / var(--rounds)); overflow: visible }
  .tie, .bronze { break-inside: avoid }
}
