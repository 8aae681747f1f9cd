svg { display: block; width: 100%; max-width: 24rem; margin: 0.4rem auto 0.8rem; overflow: visible }
p { font-size: 0.85rem }
text { font-weight: 700; text-anchor: middle; dominant-baseline: central }

.fence { stroke-width: 3; stroke-dasharray: 9 3 }
.yard { fill: light-dark(#f3f0dc, #262d2a); stroke: light-dark(#8c7452, #9a8564) }
.pen { fill: color-mix(in srgb, var(--family) 12%, var(--sheet)); stroke: var(--family) }

.name {
  fill: color-mix(in srgb, var(--family) 60%, var(--foreground));
  stroke: var(--sheet);
  stroke-width: 7;
  stroke-linejoin: round;
  paint-order: stroke;
}

.calf circle { fill: var(--fill); stroke: #0002 }
.calf text { fill: var(--ink) }
.calf.shown circle { stroke: var(--foreground); stroke-width: 2.5 }

@media (prefers-reduced-motion: no-preference) {
  .calf { transition: translate 0.9s ease-in-out }
  .calf circle { transition: fill 0.9s }
}
