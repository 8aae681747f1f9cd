.shell > header {
  padding-inline: calc(max(0px, (100% - var(--page-width)) / 2) + clamp(0.75rem, 2vw, 1.5rem));
  background: var(--sheet);
}

.brand { font: 700 1.2rem var(--font-heading) }
main { padding: 0 }

.banner {
  background:
    url(../../fells.svg) 82% 100% / auto 100% no-repeat,
    linear-gradient(#16263a, #16263a) bottom / 100% 4px no-repeat,
    linear-gradient(170deg, #1b2d47 25%, #4b4d74 60%, #c9806a);
  color: #fff;
}

.banner > div {
  display: grid;
  align-content: center;
  gap: 0.3rem;
  max-width: var(--page-width);
  min-height: 6.5rem;
  margin-inline: auto;
  padding: 0.5rem clamp(0.75rem, 2vw, 1.5rem) 1rem;
}

.title { font: 600 1.55rem/1.15 var(--font-heading); overflow-wrap: anywhere }
.progress { display: flex; align-items: center; gap: 0.75rem }
progress { width: 9rem; background: #ffffff38 }
progress::-webkit-progress-value { background: var(--plate) }
progress::-moz-progress-bar { background: var(--plate) }

@media (max-width: 50rem) {
  .banner { background-size: auto 3.5rem, 100% 2px, auto }
  .banner > div { padding-block: 0.6rem 3.2rem }
  .title { font-size: 1.25rem }
}

@media print {
  .banner { background: none; color: inherit }
  .banner > div { min-height: 0; padding-block: 0 }
  .shell > header, progress { display: none }
}
