figure {
  display: grid;
  grid-template-columns: minmax(0, 32rem);
  justify-content: center;
  margin: 0;
  padding: 0.7rem 0.9rem 0.5rem;
  border-radius: var(--radius);
  background: var(--paper);
}

svg { width: 100% }
a { text-decoration: none }
text { font-size: 15px; font-weight: 700; text-anchor: middle; dominant-baseline: central }

figcaption { display: flex; margin: 0; color: var(--muted-foreground); font-size: 0.8rem }
figcaption span { flex: 1; text-align: start }
figcaption span:nth-child(2) { text-align: center }
figcaption span:nth-child(3) { text-align: end }

.calf rect { fill: var(--fill) }
.calf text { fill: var(--ink) }
.cow rect { fill: var(--family) }
.cow text { fill: #fff }

.thread { --strand: color-mix(in srgb, var(--family) 55%, light-dark(var(--paper), #aaa)) }
.thread path { fill: none; stroke: var(--strand); transition: stroke 0.4s, stroke-width 0.4s }
.thread circle { fill: var(--sheet); stroke: var(--strand); stroke-width: 1.5 }
.thread text { fill: var(--foreground); font-size: 12px }
.tie-confirmed { --strand: var(--family) }
.tie-ruled_out { --strand: var(--input) }
.tie-ruled_out path { stroke-width: 1.5; stroke-dasharray: 4 5 }
.tie-ruled_out text { fill: var(--muted-foreground) }
