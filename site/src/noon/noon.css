.outcome { display: grid; gap: 1.25rem 3rem; align-items: center; }
.outcome h2 { margin: 0; font-size: clamp(1.8rem, 4vw, 2.6rem); line-height: 1.1; outline: none; }

.totals { display: grid; grid-template-columns: 1fr; gap: 0.55rem; margin: 0; }
.totals div { display: grid; grid-template-columns: 1fr auto; gap: 0.15rem 1rem; color: var(--muted-foreground); }
.totals dt, .totals dd { margin: 0; color: inherit; font-weight: inherit; }
.totals .player { color: var(--sap); font-size: 1.1rem; font-weight: 700; }
.bar { grid-column: 1 / -1; height: 0.5rem; border-radius: 1rem; background: #55786a; }
.player .bar { background: var(--sap); }

@media (min-width: 52rem) {
  .outcome { grid-template-columns: 3fr 2fr; }
}

/* Each tab is a tile, which gives its finding before it's opened. */
.noon :global([role="tablist"]) {
  display: grid;
  grid-template-columns: repeat(auto-fit, minmax(9rem, 1fr));
  gap: 0.6rem;
  width: auto;
  margin: 0;
  padding: 0;
  border: 0;
  background: none;
  box-shadow: none;
  overflow: visible;
}

.noon :global([role="tab"]) {
  display: grid;
  justify-content: start;
  gap: 0;
  height: auto;
  margin: 0;
  padding: 0.55rem 1rem;
  border: 1px solid var(--border);
  border-radius: 0.8rem;
  background: var(--card);
  text-align: start;
}

.noon :global([role="tab"][aria-selected="true"]) { border-color: var(--sap); box-shadow: none; color: var(--sap); }
.noon :global([role="tabpanel"]) { margin: 0; padding: 0; }
.figure { font: 700 1.6rem / 1.2 var(--font-heading); }
