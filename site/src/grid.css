.all-valleys {
  display: flex;
  flex-direction: column;
  gap: 12px;
  width: min(46rem, 100% - 16px);
  max-width: none;
  padding: 16px 12px 12px;
}

header { padding-inline: 4px }
h2 { margin: 0; font: bold 1.6rem var(--font-heading) }
p { margin: 0; white-space: nowrap }

/* Only the tiles scroll, so that the total and Close stay in sight. */
.tiles {
  display: grid;
  grid-template-columns: repeat(10, minmax(0, 1fr));
  gap: 6px;
  padding: 4px;
  overflow-y: auto;
}

.tiles button {
  flex-direction: column;
  gap: 0;
  height: 48px;
  padding: 0;
  line-height: 1.25;
}

.tiles :global(.stars) { font-size: 0.8rem }
.tiles [aria-current] { border: 1px solid var(--gold); color: var(--gold) }

@media (width < 640px) {
  h2 { font-size: 1.2rem }
  .tiles { grid-template-columns: repeat(5, minmax(0, 1fr)) }
}
