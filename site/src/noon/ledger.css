.heading { display: flex; flex-wrap: wrap; align-items: baseline; justify-content: space-between; gap: 0.5rem; }
h3 { margin: 0.75rem 0 0; font-size: 1.3rem; }
.chart { display: block; width: 34rem; max-width: none; }
.filling { fill: #ffe2a055; }
.spill { fill: #d98a1f; }
