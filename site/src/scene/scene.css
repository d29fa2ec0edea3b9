.scene {
  position: absolute;
  inset: 0;
  width: 100%;
  height: 100%;
  overflow: visible;
  user-select: none;
  pointer-events: none;
  -webkit-tap-highlight-color: transparent;
}

.hole { cursor: pointer; outline: none; pointer-events: auto; touch-action: manipulation; }
.hole[aria-disabled="true"] { cursor: default; opacity: 1; }
.target { fill: transparent; }
.halo { fill: #fff3d022; stroke: #fff3d0; stroke-width: 3; opacity: 0; transition: opacity 120ms; }
.hole:focus-visible .halo { opacity: 1; }

@media (hover: hover) {
  .hole:not([aria-disabled="true"]):hover .halo { opacity: 1; }
}

.key rect { fill: var(--paper); stroke: var(--ink); }
.key text { fill: var(--ink); font-size: 17px; font-weight: 700; text-anchor: middle; }
