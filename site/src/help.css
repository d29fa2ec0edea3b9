ol { display: grid; gap: 0.7rem; margin: 0; padding-inline-start: 1.2rem; color: var(--muted-foreground); }
li::marker { color: var(--sap); font-weight: 700; }
strong { color: var(--foreground); }
h2 { outline: none; }
