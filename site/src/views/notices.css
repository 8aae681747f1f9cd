.notices {
  display: grid;
  gap: 0.5rem;
  max-width: var(--page-width);
  margin-inline: auto;
  padding: 0.9rem clamp(0.75rem, 2vw, 1.5rem) 0;
}

.notices:empty { display: none }
.notices > div { display: flex; flex-wrap: wrap; align-items: center; gap: 0.5rem 1rem }
.notices > div > p { flex: 1 1 20rem }
.intro button { border: 1px solid var(--input); background: var(--sheet) }

@media print {
  .notices { display: none }
}
