h3 { margin: 0.75rem 0 0; font-size: 1.3rem; }
strong { font: 700 1.1rem var(--font-heading); }
button { display: inline; width: auto; padding: 0; }
button:enabled strong { text-decoration: underline var(--sap) 1px; text-underline-offset: 0.2em; }
small { display: block; color: var(--muted-foreground); font-weight: 400; }
b { color: var(--sap); }

i {
  display: inline-block;
  width: clamp(3rem, 10vw, 9rem);
  height: 0.5rem;
  margin-inline-start: 0.6rem;
  border-radius: 1rem;
  background: linear-gradient(to right, var(--sap) var(--share), var(--secondary) 0);
}

/* A focused row's outline is drawn inside it, so the first and last letters stand clear of it. */
@media (width > 48rem) {
  :global(.mornings tr > :first-child) { padding-inline-start: 0.75rem; }
  :global(.mornings tr > :last-child) { padding-inline-end: 0.75rem; }
}

/* Up to this width data_table makes each morning a card. */
@media (max-width: 48rem) {
  i { display: none; }
  :global(.mornings tbody tr) { padding-inline: 0.4rem; }
  :global(.mornings tr td:nth-child(2)) { color: var(--muted-foreground); }
  :global(.mornings tr td:nth-child(2)::before) { display: none; }
}
