@import "stet/look";

@palette { color: #f5b53f; gray: warm }

:root {
  --font-heading: "Iowan Old Style", "Palatino Linotype", Palatino, "Liberation Serif", serif;
  --radius: 0.7rem;
  --font-size: 15px;
}

:root:has(.dark), .dark {
  --background: #0f1f1a;
  --card: #172c25;
  --popover: #172c25;
  --secondary: #27443a;
  --muted: #1d362d;
  --accent: #2c4d41;
  --border: #2c473d;
  --foreground: #f7f0df;
  --muted-foreground: #b4c5b5;
  --glass: #0f1f1ae6;

  --sap: #ffc445;
  --paper: #f3e7c9;
  --ink: #3a2716;
}

h2, h3 { font-family: var(--font-heading); letter-spacing: 0; }

/* The bar along the top of the page, or of a leaf of the diary. */
.top-bar {
  display: flex;
  align-items: center;
  min-height: 3.1rem;
  padding: 0.3rem clamp(0.6rem, 2vw, 1.5rem);
  border-bottom: 1px solid var(--border);
}

/* The column that a review or the diary is read down. */
.reading-column {
  display: grid;
  grid-template-columns: minmax(0, 1fr);
  gap: 1.25rem;
  width: min(78rem, 100%);
  margin: 0 auto;
  padding: 1.5rem clamp(0.75rem, 2vw, 1.5rem) 3rem;
}

/* Up to this width data_table makes each row a card, with a line for each figure. In a table of
   this class they go side by side, each under its label. */
@media (max-width: 48rem) {
  .figures-abreast tr td:not(:first-child) { padding-inline: 0; }
  .figures-abreast tr td::before { position: static; float: none; width: auto; margin: 0; }
  .figures-abreast tr td.numeric { flex: 1 1 0; }
}

/* The other sheets write `width < 20rem` for a phone with larger text. A rem in a media query is the
   browser's own font size, so 20rem is 320 pixels at the usual 16, and 480 at 24. The page is made
   for 320 pixels and up, so the query is only true once the text has been made larger. */
