.legend { display: flex; flex-wrap: wrap; gap: 0.2rem 1rem; margin: 0; }
.legend span { display: inline-flex; align-items: center; gap: 0.3rem; }
.legend svg { width: 1rem; }
