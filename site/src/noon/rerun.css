.ring { fill: none; stroke: #7c5a3e40; stroke-width: 12; }
.ring.sap { stroke: #ee9d0c; }
.unseen { fill: #3a27162b; shape-rendering: crispEdges; }
.trail { fill: none; stroke: #1f7a4a; stroke-width: 5; stroke-linecap: round; stroke-dasharray: 1 10; }
.segmented { justify-self: start; }

/* A phone shows only part of the map at a time, so the controls follow it down. */
.transport {
  position: sticky;
  top: 0;
  z-index: 1;
  display: grid;
  grid-template-columns: 6rem 1fr;
  align-items: center;
  gap: 0.8rem;
  margin-top: -0.5rem;
  padding-block: 0.5rem 0.8rem;
  background: var(--background);
}
