article { display: grid; grid-template-columns: minmax(0, 1fr); gap: 0.9rem; outline: none }
article > header { display: flex; align-items: center; gap: 1rem }
article > header > div { flex: 1 }
h1 .plate { min-width: 4.6rem; height: 4.2rem; border-radius: 10px 10px 22px 22px; font-size: 2.3rem }
#standing { font: 600 1.45rem/1.2 var(--font-heading) }

.candidate {
  display: grid;
  gap: 0.5rem;
  padding: 0.8rem 0.9rem;
  border: 1px solid color-mix(in srgb, var(--family) 35%, var(--border));
  border-radius: var(--radius);
  background: color-mix(in srgb, var(--family) 4%, var(--sheet));
}

.candidate.ruled-out { border: 1px dashed var(--input); background: none }
.candidate > header { display: flex; align-items: center; gap: 0.7rem }
.candidate h2 { font-size: 1.1rem }
.owner { display: flex; flex: 1; flex-wrap: wrap; column-gap: 0.6rem; overflow-wrap: anywhere }
.weight { color: var(--muted-foreground); white-space: nowrap }
.weight strong { color: var(--foreground); font-size: 1.2rem }

.key { color: var(--muted-foreground); font-size: 0.85rem }
#struck-out { padding-inline: 0.9rem; color: var(--muted-foreground) }
#struck-out h2 { font: 600 0.9rem var(--font-sans) }

.candidate footer { display: flex; flex-wrap: wrap; align-items: center; justify-content: end; gap: 0.5rem 1rem }
.candidate footer p { flex: 1 1 12rem; color: var(--muted-foreground) }

@media (max-width: 34rem) {
  article > header { flex-wrap: wrap }
  article > header > div { flex-basis: 60% }
  #next { width: 100% }
  article.panel, .candidate { padding-inline: 0.65rem }
}
