ul { display: grid; gap: 0.5rem; margin: 0; padding: 0; list-style: none }
li { display: flex; align-items: center; gap: 0.6rem; margin: 0 }
li::before { content: ""; flex: none; width: 1rem; height: 1rem; border-radius: 50%; background: var(--family) }
li strong { overflow-wrap: anywhere }
li span { flex: 1; white-space: nowrap }
