.trends { display: grid; grid-template-columns: repeat(auto-fill, minmax(min(19rem, 100%), 1fr)); gap: 1.25rem; }

.trend {
  display: grid;
  align-content: start;
  gap: 0.7rem;
  padding: 0.8rem;
  border: 1px solid var(--border);
  border-radius: 1rem;
  background: var(--card);
}

h3, p, dl, dd { margin: 0; }
h3 { font-size: 1.6rem; }
.title { display: flex; align-items: baseline; justify-content: space-between; gap: 0.5rem; }
.title p, dt, dd + dd { color: var(--muted-foreground); }

svg { display: block; width: 100%; border-radius: 0.7rem; background: var(--paper); }
text { fill: var(--ink); font-size: 11px; }
.note { font: italic 13px var(--font-heading); text-anchor: middle; }
.score { font-size: 13px; font-weight: 700; text-anchor: middle; stroke: var(--paper); stroke-width: 3; paint-order: stroke; }
.rule { stroke: #7c5a3e66; stroke-dasharray: 3 3; }
polyline { fill: none; stroke: #b8741a; stroke-width: 2.5; stroke-linejoin: round; }
polyline.crowded { stroke-width: 1; }
circle { fill: var(--sap); stroke: var(--ink); stroke-width: 1.5; }

dl { display: flex; justify-content: space-between; gap: 0.6rem; }
dt, dd + dd { font-size: 0.85rem; font-weight: 400; }
dt + dd { color: var(--sap); font: 700 1.5rem / 1.2 var(--font-heading); white-space: nowrap; }

/* With larger text on a phone (see style.css), these may not fit side by side. */
@media (width < 20rem) {
  .title, dl { flex-wrap: wrap; }
}
