@import "stet/look";

@palette { color: #2b5a8c; gray: warm }

:root {
  --font-heading: "Iowan Old Style", "Palatino Linotype", Palatino, Georgia, serif;
  --font-size: 15px;
  --radius: 10px;
  --paper: light-dark(#f6f2e9, #171614);
  --sheet: light-dark(#fffdf8, #201f1c);
  --plate: #f6cd55;
  --plate-ink: #241d08;
  --page-width: 88rem;
}

body { background: var(--paper) }
h1, h2, p, label { margin: 0 }
dialog > h2 { margin-bottom: 0.75rem }
.panel h2 { font: 600 1.3rem/1.25 var(--font-heading) }

.panel {
  padding: 1.1rem;
  border: 1px solid var(--border);
  border-radius: 14px;
  background: var(--sheet);
  --background: var(--sheet);
}

.screen {
  max-width: var(--page-width);
  margin-inline: auto;
  padding: 1.25rem clamp(0.75rem, 2vw, 1.5rem) 3rem;
}

/* A calf's number looks like the plate on its collar, and its color says how its case stands. */
.plate {
  display: inline-grid;
  place-items: center;
  min-width: 2.75rem;
  height: 2.5rem;
  padding-inline: 0.3rem;
  border: 1.5px solid transparent;
  border-radius: 6px 6px 12px 12px;
  background: var(--fill, var(--plate));
  color: var(--ink, var(--plate-ink));
  font: 700 1.1rem/1 var(--font-sans);
  font-variant-numeric: tabular-nums;
  text-decoration: none;
}

.group-ready { --fill: var(--plate); --ink: var(--plate-ink) }
.group-conflict { --fill: light-dark(#f5b9a5, #e59a82); --ink: #3d1205 }
.group-too_little { --fill: light-dark(#e6e1d4, #46433c); --ink: light-dark(#3c382e, #eceae4) }
.group-asked { --fill: light-dark(#bcd8f0, #8fb8dd); --ink: #0d2a44 }
.group-number_off { --fill: light-dark(#ddd0ea, #b7a5cb); --ink: #2b1b3d }
.group-settled { --fill: var(--family); --ink: #fff }

/* Each family's color is dark enough to carry white text. */
.family-0 { --family: #2d7a4f }
.family-1 { --family: #2d66ab }
.family-2 { --family: #b23a32 }
.family-3 { --family: #8549a3 }
.family-4 { --family: #a3590d }
.family-5 { --family: #11767f }
.family-6 { --family: #b03872 }
.family-7 { --family: #666f1a }
.family-none { --family: #6b6a66 }

@media print {
  :root { --paper: #fff; --sheet: #fff }
}
