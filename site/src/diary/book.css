/* A leaf of the diary fills the window, and scrolls in place of the page. */
:global(dialog.leaf) {
  --popover: var(--background);
  --card: inherit;

  inset: 0;
  width: 100%;
  max-width: none;
  height: 100%;
  max-height: none;
  margin: 0;
  padding: 0;
  border: 0;
  border-radius: 0;
  background: var(--background);
  animation: none;
  transition: none;
}

:global(:root:has(dialog.leaf)) { overflow: hidden; }

.bar {
  display: flex;
  align-items: center;
  justify-content: space-between;
  gap: 0.5rem;
  min-height: 3.1rem;
  margin: 0;
  padding: 0.3rem clamp(0.6rem, 2vw, 1.5rem);
  border-bottom: 1px solid var(--border);
}

h2 { margin: 0; font-size: 1.3rem; outline: none; }
.dated { font-size: clamp(0.95rem, 3.6vw, 1.3rem); line-height: 1.1; text-align: center; }
.dated span { white-space: nowrap; }

.pages {
  display: grid;
  grid-template-columns: minmax(0, 1fr);
  gap: 1.25rem;
  width: min(78rem, 100%);
  margin: 0 auto;
  padding: 1.5rem clamp(0.75rem, 2vw, 1.5rem) 3rem;
}

.alert { margin: 0; }

/* With larger text, an entry's bar has no room for both the picture and the words on a button. */
@media (width < 20rem) {
  .bar { gap: 6px; padding-inline: 9.6px; }
  .bar button { padding-inline: 8px; }
  .bar button :global(svg) { display: none; }
}
