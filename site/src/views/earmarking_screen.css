.earmarking { max-width: 36rem }
form { display: flex; gap: 0.5rem }
form button { align-self: end }
label { flex: 1; min-width: 0 }
input { width: 100%; height: 3.5rem; font-size: 1.8rem; font-weight: 700 }
button { height: auto; min-height: 3.5rem; font-size: 1.15rem; white-space: normal; overflow-wrap: anywhere }
#outcome button { width: 100% }
#outcome:empty { position: absolute }

/* This is read at arm's length, by someone who's holding a calf. */
#answer {
  display: grid;
  gap: 0.3rem;
  padding: 0.9rem;
  border: 3px solid var(--family);
  border-radius: var(--radius);
  background: color-mix(in srgb, var(--family) 12%, var(--sheet));
  font-size: 1.5rem;
  text-align: center;
  overflow-wrap: anywhere;
}

#answer h2 { font-size: 2.8rem; font-weight: 700; line-height: 1.1 }
#answer.stop { border-style: dashed; --family: light-dark(#b3261e, #f2a59f) }
#answer.stop h2 { color: var(--family) }

#count { font-size: 1.1rem }
h3 { margin: 0 0 0.5rem; font: 600 0.9rem var(--font-sans); overflow-wrap: anywhere }
.plates { display: flex; flex-wrap: wrap; gap: 0.45rem }
