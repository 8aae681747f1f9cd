textarea { width: 100%; min-height: 9rem; max-height: 22rem; font-family: ui-monospace, monospace }
ul { margin: 0; padding: 0; list-style: none }

li {
  display: grid;
  grid-template-columns: 4.5rem minmax(0, 1fr);
  align-items: baseline;
  justify-items: start;
  margin: 0;
  padding-block: 0.4rem;
  border-top: 1px solid var(--border);
  overflow-wrap: anywhere;
}

small { display: block }
