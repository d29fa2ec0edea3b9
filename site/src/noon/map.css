.spread { display: grid; gap: 1.25rem 1.75rem; align-items: start; }

.map { display: grid; border-radius: 1rem; background: var(--paper); overflow: hidden; }

.title {
  grid-column: 1 / -1;
  padding: 0.3rem;
  background: #7c5a3e26;
  color: var(--ink);
  font: italic 1.05rem var(--font-heading);
  text-align: center;
}

svg { display: block; width: 100%; }
rect { fill: none; }
.stripe { fill: #7c5a3e12; }
.mouth { fill: var(--ink); }

text { text-anchor: middle; fill: var(--ink); font-size: 15px; }
.letter { fill: var(--paper); font-size: 20px; font-weight: 700; }
.rate, .caption { stroke: var(--paper); stroke-width: 3; paint-order: stroke; }
.caption { font-weight: 700; }
.bad { fill: #b42a18; }

.notes { display: grid; gap: 0.8rem; align-content: start; }
.notes > :global(*) { margin: 0; }
.notes :global(h3) { font-size: 1.3rem; }
.notes :global(ul) { display: grid; gap: 0.55rem; padding: 0; list-style: none; }

.finding { display: flex; gap: 0.6rem; }

.finding b {
  flex: none;
  width: 1.5rem;
  height: 1.5rem;
  border-radius: 50%;
  background: var(--paper);
  color: var(--ink);
  line-height: 1.5rem;
  text-align: center;
}

@media (min-width: 38rem) {
  .map { grid-template-columns: 1fr 1fr; }
}

/* The map stays in view beside long notes. */
@media (min-width: 66rem) {
  .spread { grid-template-columns: minmax(0, 1fr) 21rem; }
  .map { position: sticky; top: 1rem; }
}
