.entered { display: flex; flex-wrap: wrap; align-items: baseline; gap: 0 1rem; margin: 0; }
.entered strong { color: var(--sap); font: 700 1.6rem / 1.2 var(--font-heading); }
