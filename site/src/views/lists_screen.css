.lists { display: grid; grid-template-columns: 22rem minmax(0, 1fr); align-items: start; gap: 1.1rem }
.families { display: grid; grid-template-columns: repeat(auto-fill, minmax(min(100%, 20rem), 1fr)); gap: 1.1rem }

.family, #marks { display: grid; align-content: start; gap: 0.6rem }
.family { border-top: 5px solid var(--family) }
.family header, #marks header { display: flex; align-items: center; gap: 0.6rem }
#marks p { overflow-wrap: anywhere }
.family h2, #marks h2 { flex: 1; overflow-wrap: anywhere }
.count { color: var(--muted-foreground); white-space: nowrap }
ul { display: grid; gap: 0.4rem; margin: 0; padding: 0; list-style: none }
li { display: flex; align-items: center; gap: 0.7rem; margin: 0; break-inside: avoid }
li p { display: flex; flex: 1; flex-wrap: wrap; align-items: baseline; column-gap: 0.5rem }
.record { height: auto; white-space: normal; overflow-wrap: anywhere }

@media (max-width: 50rem), print {
  .lists { grid-template-columns: minmax(0, 1fr) }
}

@media print {
  button, .screen > header { display: none }
  .families { grid-template-columns: 1fr 1fr }
  .family { break-inside: avoid }

  /* A cow's tag sticks out of its line, and would leave its edge on the sheet before. */
  .family li p { padding-block: 0.15rem }
}
