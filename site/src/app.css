.app { display: flex; flex-direction: column; min-height: 100dvh; outline: none; }

.top-bar { gap: 0.25rem; }

h1 { flex: 1; margin: 0; font-size: clamp(0.95rem, 3.6vw, 1.3rem); line-height: 1.1; container-type: inline-size; }

/* Beside a long name of a tree, the whole title would take more than two lines. */
@container (width < 8.5em) {
  h1 span span { display: none; }
}

/* With larger text, there may be no room for even one word of it. */
@container (width < 4.2em) {
  h1 span { display: none; }
}

/* A phone's header has no room for both the picture and the words on a button. Its spaces are in
   pixels, so that they don't grow with the text. */
@media (max-width: 30rem) {
  .top-bar { gap: 3.2px; padding-inline: 9.6px; }
  h1 { font-size: clamp(0.8rem, 3.8vw, 0.95rem); }
  header button { padding-inline: 8px; }
  header button.icon { width: 32px; min-width: 0; padding-inline: 0; }
  header button:not(.icon) :global(svg) { display: none; }
}

/* Here even the buttons alone would be too wide. */
@media (width < 15rem) {
  header button { font-size: 6.25vw; }
}
