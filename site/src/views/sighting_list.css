ul { margin: 0; padding: 0; list-style: none }
li { display: flex; align-items: center; gap: 0.7rem; min-height: 1.9rem; margin: 0 }
.time { color: var(--muted-foreground); font-variant-numeric: tabular-nums }
p { display: flex; flex-wrap: wrap; align-items: center; gap: 0.15rem 0.5rem }
.seen { overflow-wrap: anywhere }
.pips { display: flex; margin-inline-start: auto; gap: 3px }
.pips i { width: 0.6rem; height: 0.6rem; border-radius: 50%; background: var(--family) }

@media (max-width: 34rem) {
  li { gap: 0.4rem; padding-block: 0.15rem; font-size: 0.9rem; line-height: 1.25 }
}
