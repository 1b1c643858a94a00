.key { margin: 0; color: var(--faded-ink) }
.charts { display: grid; grid-template-columns: repeat(6, 1fr); gap: 18px }

figure { margin: 0 }
figcaption { display: flex; justify-content: space-between; align-items: baseline; margin: 0 0 6px; color: inherit }
figcaption b { font: 700 1.05rem var(--font-heading) }

svg { display: block; width: 100%; overflow: visible }
polyline { fill: none; stroke-width: 2; stroke-linejoin: round }

circle { stroke: #fffaf0; stroke-width: 1 }
circle.believed, circle.caught { fill: var(--excuse) }
circle.merciful { fill: #3d86a0 }
circle.fooled, circle.pardoned, circle.harsh { fill: #d1901a }
circle.wronged { fill: var(--accuse) }

@media (max-width: 1000px) { .charts { grid-template-columns: repeat(3, 1fr) } }
@media (max-width: 520px) { .charts { grid-template-columns: repeat(2, 1fr) } }
