circle { fill: none; stroke: #1d0f06e0; stroke-width: 19; }
.notch { stroke: #6b5845; stroke-width: 3.6; stroke-linecap: round; }
.sap { stroke: var(--sap); }

text {
  font: 700 36px var(--font-heading);
  fill: var(--sap);
  stroke: #1d0f06;
  stroke-width: 7;
  stroke-linejoin: round;
  paint-order: stroke;
}

@media (prefers-reduced-motion: no-preference) {
  .sap { animation: fill 150ms backwards; }
  text { animation: drift 1.8s ease-out forwards; }
}

@keyframes fill {
  from { stroke: #6b5845; }
}

@keyframes drift {
  70% { opacity: 1; }
  to { opacity: 0; transform: translateY(-44px); }
}
