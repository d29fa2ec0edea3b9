.ring { fill: none; stroke: #7c5a3e40; stroke-width: 12; }
.ring.sap { stroke: #ee9d0c; }
.unseen { fill: #3a27162b; shape-rendering: crispEdges; }
.trail { fill: none; stroke: #1f7a4a; stroke-width: 5; stroke-linecap: round; stroke-dasharray: 1 10; }
.transport { display: grid; grid-template-columns: 6rem 1fr; align-items: center; gap: 0.8rem; }
.segmented { justify-self: start; }
