#verdict {
  display: grid;
  gap: 0.7rem;
  padding: 1rem;
  border: 2px solid var(--family);
  border-radius: var(--radius);
  outline: none;
  background: color-mix(in srgb, var(--family) 10%, var(--sheet));
  scroll-margin-block: 12rem 6rem;
}

#verdict header, #doubt { display: flex; flex-wrap: wrap; align-items: center; justify-content: space-between; gap: 0.7rem }
#verdict h2 { margin-bottom: 0.3rem; font-size: 1.45rem; overflow-wrap: anywhere }
.narrowed { display: flex; align-items: center; gap: 0.7rem }
