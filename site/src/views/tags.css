a.plate:hover { border-color: var(--foreground) }
.plate[aria-current] { box-shadow: 0 0 0 2px var(--sheet), 0 0 0 4px var(--foreground) }

.cow {
  padding: 0.15em 0.6em;
  border-radius: 1em;
  background: var(--family);
  color: #fff;
  font-family: var(--font-sans);
  font-weight: 700;
  white-space: nowrap;
}

@media print {
  .cow, .plate { border: 1px solid; background: none; color: inherit }
}
