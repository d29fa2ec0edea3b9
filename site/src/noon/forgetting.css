.ray { stroke: #2f9e62; stroke-width: 4.5; stroke-linecap: round; }
.ray.faded { stroke: #e5432c; }

.key { display: grid; gap: 0.4rem; color: var(--muted-foreground); }
.key p { margin: 0; }
.sample { display: flex; align-items: center; gap: 0.6rem; }
.sample svg { flex: none; width: 2.2rem; border-radius: 0.4rem; background: var(--paper); fill: var(--ink); }

figure { max-width: 26rem; }
figcaption { margin-bottom: 0.4rem; color: var(--foreground); font-weight: 700; }
figure svg { display: block; width: 100%; }
text { fill: var(--muted-foreground); font-size: 12px; }
.share { fill: #4cbd82; }
.share.faded { fill: #ee7561; }
.rule { stroke: #ffffff55; stroke-dasharray: 3 3; }
