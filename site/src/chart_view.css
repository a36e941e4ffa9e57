section {
  display: flex;
  flex-direction: column;
  padding-block: 10px 6px;
}

header {
  display: flex;
  align-items: center;
  gap: 14px;
}

h2 {
  margin: 0 auto 0 0;
  font-size: 1rem;
}

/* The switch is larger to press than it looks, and takes no height from the chart. */
button {
  display: flex;
  flex: none;
  align-items: center;
  gap: 6px;
  margin-block: -8px;
  padding-block: 8px;
  font-size: 0.85rem;
}

i {
  width: 28px;
  height: 16px;
  border-radius: 8px;
  background: radial-gradient(circle at 8px, var(--mist) 5.5px, var(--accent) 6.5px);
}

[aria-checked="true"] i {
  background: radial-gradient(circle at 20px, var(--night) 5.5px, var(--gold) 6.5px);
}

p, .days, .axis {
  margin: 0;
  color: var(--mist);
  font-size: 0.8rem;
}

/* The canvas takes its size from the panel, and never the other way round. */
canvas {
  flex: 1 1 160px;
  contain: size;
  width: 100%;
  min-height: 160px;
}

.days {
  container-type: inline-size;
  display: grid;
  grid-template-columns: repeat(7, minmax(0, 1fr));
  min-height: 2lh;
  margin: 0 6px 0 44px;
  padding: 0;
  line-height: 1.35;
}

li {
  display: flex;
  flex-wrap: wrap;
  place-content: start center;
  column-gap: 8px;
  margin: 0;
  text-align: center;
}

.today { color: var(--cream) }
.today b { text-decoration: underline 2px var(--gold); text-underline-offset: 4px }
.rung { color: var(--gold); white-space: nowrap }
.spread { width: 100%; padding-inline: 1px }

@container (width < 630px) {
  .spread span { display: none }
}

@media (width < 640px) {
  .days { min-height: 3lh; font-size: 0.68rem }
  li > * { width: 100% }
  p, .rung :global(svg) { display: none }
}

.axis { display: flex; margin: -2px 6px 0 44px; line-height: 1.35; text-align: center }
.axis b { flex: 1 }

/* A close-up has its own axis, so the log becomes a titled list in a box, which can't pass for one. */
.close-up .days {
  display: block;
  flex: none;
  columns: 4 11.5rem;
  column-gap: 0;
  margin: 6px 0 4px;
  padding: 4px 10px 6px;
  border: 1px solid var(--border);
  border-radius: var(--radius);
  background: var(--night);
  line-height: 1.5;
}

.close-up .days::before { content: attr(aria-label); color: var(--cream); font-style: italic }
.close-up li { flex-wrap: nowrap; justify-content: start; column-gap: 5px; white-space: nowrap }
.close-up li > * { width: auto }
.close-up li b { min-width: 2.2em; text-align: start }

@media (width < 640px) {
  .close-up .days { column-width: 7.5rem }
}
