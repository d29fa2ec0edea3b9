/* A leaf of the diary fills the window, and scrolls in place of the page. */
:global(dialog.leaf) {
  --popover: var(--background);
  --card: inherit;

  inset: 0;
  width: 100%;
  max-width: none;
  height: 100%;
  max-height: none;
  margin: 0;
  padding: 0;
  border: 0;
  border-radius: 0;
  background: var(--background);
  animation: none;
  transition: none;
}

:global(:root:has(dialog.leaf)) { overflow: hidden; }

.top-bar { justify-content: space-between; gap: 0.5rem; margin: 0; }

h2 { margin: 0; font-size: 1.3rem; outline: none; }
.dated { font-size: clamp(0.95rem, 3.6vw, 1.3rem); line-height: 1.1; text-align: center; }
.dated span { white-space: nowrap; }

.alert { margin: 0; }

/* With larger text on a phone (see style.css), a button has no room for both its picture and its
   words. */
@media (width < 20rem) {
  .top-bar { gap: 6px; padding-inline: 9.6px; }
  .top-bar button { padding-inline: 8px; }
  .top-bar button :global(svg) { display: none; }
}
