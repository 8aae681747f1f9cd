.earmarking { max-width: 36rem }
form { display: flex; gap: 0.5rem }
form button { align-self: end }
label { flex: 1; min-width: 0 }
input { width: 100%; height: 3.5rem; font-size: 1.8rem; font-weight: 700 }
button { height: auto; min-height: 3.5rem; font-size: 1.15rem; white-space: normal; overflow-wrap: anywhere }
#outcome button { width: 100% }
#outcome:empty { position: absolute }

/* This is read at arm's length, by someone who's holding a calf. */
#answer {
  display: grid;
  gap: 0.3rem;
  padding: 0.9rem;
  border: 3px solid var(--family);
  border-radius: var(--radius);
  background: color-mix(in srgb, var(--family) 12%, var(--sheet));
  font-size: 1.5rem;
  text-align: center;
  overflow-wrap: anywhere;
}

#answer h2 { font-size: 2.8rem; font-weight: 700; line-height: 1.1 }

/* Any color may be a family's, so this has none. It's solid where theirs are tinted, and striped. */
#answer.stop {
  padding-block: 1.9rem;
  background: var(--stripes) top, var(--stripes) bottom, var(--foreground);
  background-size: 100% 1rem;
  background-repeat: no-repeat;
  color: var(--sheet);
  --family: var(--foreground);
  --stripes: repeating-linear-gradient(-45deg, var(--sheet) 0 0.7rem, var(--foreground) 0.7rem 1.4rem);
}

#answer.stop a { color: inherit; outline-color: currentColor }

#count { font-size: 1.1rem }
h3 { margin: 0 0 0.5rem; font: 600 0.9rem var(--font-sans); overflow-wrap: anywhere }
.plates { display: flex; flex-wrap: wrap; gap: 0.45rem }
