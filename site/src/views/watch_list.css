section { display: grid; gap: 0.6rem }
header { display: flex; align-items: center; justify-content: space-between }
ul { display: grid; gap: 0.4rem; margin: 0; padding: 0; list-style: none }
li { display: flex; align-items: center; gap: 0.7rem; margin: 0; break-inside: avoid }

/* The padding is room for the question marks, which stick out of their plates. */
.brief ul { display: flex; flex-wrap: wrap; max-height: 14rem; margin: -6px; padding: 6px; overflow-y: auto }

@media print {
  button { display: none }
  ul { grid-template-columns: 1fr 1fr }
}
