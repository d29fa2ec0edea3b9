.kinds { display: grid; grid-template-columns: repeat(3, 1fr); gap: 0.5rem; }

.kind {
  display: grid;
  align-content: start;
  justify-content: stretch;
  gap: 0.1rem;
  padding: 0.8rem 0.4rem;
  border: 2px solid var(--border);
  border-radius: 0.8rem;
  text-align: center;
}

.kind[aria-pressed="true"] { border-color: var(--sap); background: var(--accent); }
.kind strong { font: 700 1.35rem var(--font-heading); }
.kind small { color: var(--muted-foreground); }
.numbering { display: grid; grid-template-columns: minmax(0, 1fr) auto; align-items: end; gap: 0.5rem; }
