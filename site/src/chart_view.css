section {
  display: flex;
  flex-direction: column;
  padding-block: 10px 6px;
}

header {
  display: flex;
  align-items: center;
  gap: 14px;
}

h2 {
  margin: 0 auto 0 0;
  font-size: 1rem;
}

/* The switch is larger to press than it looks, and takes no height from the chart. */
button {
  display: flex;
  flex: none;
  align-items: center;
  gap: 6px;
  margin-block: -8px;
  padding-block: 8px;
  font-size: 0.85rem;
}

i {
  width: 28px;
  height: 16px;
  border-radius: 8px;
  background: radial-gradient(circle at 8px, var(--mist) 5.5px, var(--accent) 6.5px);
}

[aria-checked="true"] i {
  background: radial-gradient(circle at 20px, var(--night) 5.5px, var(--gold) 6.5px);
}

p, .days {
  margin: 0;
  color: var(--mist);
  font-size: 0.8rem;
}

/* The canvas takes its size from the panel, and never the other way round. */
canvas {
  flex: 1 1 160px;
  contain: size;
  width: 100%;
  min-height: 160px;
}

.days {
  container-type: inline-size;
  display: grid;
  grid-template-columns: repeat(7, minmax(0, 1fr));
  min-height: 2lh;
  margin: 0 6px 0 44px;
  padding: 0;
  line-height: 1.35;
}

li {
  display: flex;
  flex-wrap: wrap;
  place-content: start center;
  column-gap: 8px;
  margin: 0;
  text-align: center;
}

.today { color: var(--cream) }
.today b { text-decoration: underline 2px var(--gold); text-underline-offset: 4px }
.rung { color: var(--gold); white-space: nowrap }
.spread { width: 100%; padding-inline: 1px }

@container (width < 630px) {
  .spread span { display: none }
}

@media (width < 640px) {
  .days { min-height: 3lh; font-size: 0.68rem }
  li > * { width: 100% }
  p, .rung :global(svg) { display: none }
}
