.queue {
  display: grid;
  grid-template-columns: 17.5rem minmax(0, 1fr) 21rem;
  align-items: start;
  gap: 1.1rem;
}

aside { display: grid; align-items: start; gap: 1.1rem }
.board { display: grid; order: -1; gap: 1.1rem }

.board form { display: flex; gap: 0.4rem }
.board input { flex: 1; width: 0 }

.board h2 {
  display: flex;
  justify-content: space-between;
  margin-bottom: 0.5rem;
  font: 600 0.9rem var(--font-sans);
}

/* A long group scrolls by itself, so that the groups below it stay within reach. */
.plates {
  display: grid;
  grid-template-columns: repeat(auto-fill, minmax(2.75rem, 1fr));
  gap: 0.45rem;
  max-height: 13.5rem;
  margin: -4px;
  padding: 4px;
  overflow-y: auto;
  scrollbar-width: thin;
}

@media (min-width: 50.01rem) {
  .board { position: sticky; top: 4.5rem; max-height: calc(100dvh - 5.5rem); overflow-y: auto }
}

@media (max-width: 75rem) {
  .queue { grid-template-columns: 14.5rem minmax(0, 1fr) }
  aside { grid-column: -2; grid-template-columns: repeat(auto-fit, minmax(15rem, 1fr)) }
  .board { grid-row: span 2 }
}

@media (max-width: 50rem) {
  .queue { grid-template-columns: minmax(0, 1fr) }
  .board { order: 0 }
}
