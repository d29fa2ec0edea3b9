.heading { display: flex; flex-wrap: wrap; align-items: baseline; justify-content: space-between; gap: 0.5rem; }
h3 { margin: 0.75rem 0 0; font-size: 1.3rem; }
.chart { display: block; width: 100%; max-width: 34rem; }
.filling { fill: #ffe2a055; }
.spill { fill: #d98a1f; }

/* The chart takes whatever room the figures leave, and its heading wraps to let it. */
:global(.ledger th:last-child) { width: 50%; white-space: normal; }

@media (max-width: 66rem) {
  :global(.ledger tr > :not(:first-child)) { padding-inline: 0 0.75rem; }
}

/* Up to this width data_table makes each hole a card. Its name has a line to itself. */
@media (max-width: 48rem) {
  :global(.ledger tr td:first-child) { flex-basis: 100%; }
}
