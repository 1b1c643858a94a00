.key { margin: 0; color: var(--faded-ink) }
.dots svg { flex: none; width: 14px }
.charts { display: grid; grid-template-columns: repeat(6, 1fr); gap: 18px }

figure { margin: 0 }
figcaption { display: flex; justify-content: space-between; align-items: baseline; margin: 0 0 6px; color: inherit }
figcaption b { font: 700 1.05rem var(--font-heading) }

svg { display: block; width: 100%; overflow: visible }
line { stroke: rgb(46 36 31 / 0.14); stroke-width: 0.6 }
text { fill: var(--faded-ink); font-size: 9px; letter-spacing: -0.4px; text-anchor: middle }
polyline { fill: none; stroke-width: 2; stroke-linejoin: round }

circle { stroke: #fffaf0; stroke-width: 1 }

/* A chart stays wide enough for its days to be read. */
@media (max-width: 1200px) { .charts { grid-template-columns: repeat(3, 1fr) } }
@media (max-width: 620px) { .charts { grid-template-columns: repeat(2, 1fr) } }
@media (max-width: 370px) { .charts { grid-template-columns: 1fr } }
