a.plate:hover { border-color: var(--foreground) }
.plate[aria-current] { box-shadow: 0 0 0 2px var(--sheet), 0 0 0 4px var(--foreground) }

/* A calf in doubt keeps its family's color, so a question mark and a broken edge set it apart. */
.in-doubt { position: relative; border: 2px dashed currentColor }

.in-doubt::after {
  content: "?";
  position: absolute;
  inset: -6px -6px auto auto;
  box-sizing: border-box;
  width: 1.15rem;
  border: 1px solid var(--plate-ink);
  border-radius: 50%;
  background: var(--plate);
  color: var(--plate-ink);
  font-size: 0.85rem;
  line-height: calc(1.15rem - 2px);
  text-align: center;
}

.cow {
  padding: 0.15em 0.6em;
  border-radius: 1em;
  background: var(--family);
  color: #fff;
  font-family: var(--font-sans);
  font-weight: 700;
  white-space: nowrap;
}

@media print {
  .cow, .plate { border: 1px solid; background: none; color: inherit }
}

.printed-family { display: none }

@media print {
  .printed-family { display: block; flex: none; max-width: 40%; overflow-wrap: anywhere }
}
