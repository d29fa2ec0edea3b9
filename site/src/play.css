.play {
  position: relative;
  display: grid;
  grid-template: "tally" auto "stage" minmax(240px, 1fr) "controls" auto / minmax(0, 1fr);
  flex: 1;
  overflow: clip;
}

.stage { grid-area: stage; position: relative; }

aside { display: none; }

aside, .tally, .controls {
  position: relative;
  border: 1px solid #ffffff1f;
  border-radius: 1.1rem;
  background: var(--glass);
  box-shadow: 0 6px 24px #0005;
}

p { margin: 0; }
.tally p, .remark { display: grid; }
strong { font-family: var(--font-heading); line-height: 1.15; }

.tally {
  grid-area: tally;
  display: flex;
  justify-content: space-between;
  gap: 0.3rem;
  margin: 0.5rem 0.5rem 0;
  padding: 0.4rem 1rem;
}

/* Its two words stack, so that it fits between the figures and takes no room from the trunk. */
.tally button { width: min-content; height: auto; padding: 0 0.6rem; line-height: 1.15; white-space: normal; }

.tally strong { font-size: 1.5rem; font-variant-numeric: lining-nums tabular-nums; }
.tally span { color: var(--muted-foreground); font-size: 0.85rem; }
.drunk { text-align: end; }
.drunk strong, .remark strong { color: var(--sap); }

.controls {
  grid-area: controls;
  display: flex;
  align-items: center;
  gap: 0.5rem;
  justify-self: center;
  width: min(40rem, 100% - 1rem);
  margin-bottom: 0.6rem;
  padding: 0.5rem;
}

.controls button { flex-direction: column; gap: 0; height: auto; padding: 0.4rem 0.7rem; line-height: 1.2; }
.controls small { color: var(--muted-foreground); font-weight: 400; }
.remark { flex: 1; align-content: center; min-height: 4.2rem; text-align: center; line-height: 1.3; }
.remark strong { font-size: clamp(1rem, 4.2vw, 1.45rem); }
.remark span { font-size: clamp(0.82rem, 3.4vw, 1rem); }

/* With larger text on a phone (see style.css), the words need the room of the spaces round them. */
@media (width < 20rem) {
  .tally { margin: 8px 8px 0; padding-inline: 12px; }
  .controls { gap: 6px; width: calc(100% - 16px); padding: 8px; }
  .tally button, .controls button { padding-inline: 8px; }
  .controls .primary { max-width: 45%; white-space: normal; }
}

/* A wide window has room for the rules and the tally beside the trunk. */
@media (min-width: 66rem) {
  .stage { margin-inline: clamp(18rem, 24vw, 21rem); }

  aside {
    display: block;
    position: absolute;
    top: 1.5rem;
    left: 1.5rem;
    width: min(19rem, 21vw);
    padding: 1.1rem 1.2rem;
  }

  aside h2 { margin: 0 0 0.7rem; font-size: 1.35rem; }
  .tally { position: absolute; grid-area: stage; top: 1rem; right: 1rem; min-width: 15rem; padding: 0.9rem 1.2rem; }
  .tally { display: grid; grid-template-columns: auto auto; gap: 0.7rem 1.5rem; }
  .tally strong { font-size: 2.2rem; }
  .tally button { grid-area: 2 / span 2; width: auto; padding: 0.6rem; }
}

/* A phone on its side needs all of its height for the trunk. */
@media (min-width: 30rem) and (width < 66rem) and (max-height: 32rem) {
  .play { grid-template: "stage tally" auto "stage controls" 1fr / minmax(0, 1fr) min(22rem, 58%); }
  .tally { padding-inline: 0.7rem; }
  .controls { align-self: end; }
}
