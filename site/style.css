@import "stet/look";

@palette { color: #f5c451; gray: cool }

:root {
  --font-heading: "Iowan Old Style", "Palatino Linotype", Palatino, Georgia, "Liberation Serif", serif;
  --font-size: 15px;
  --radius: 10px;
  --night: #11162a;
  --panel: #1b2240;
  --gold: #ffd76a;
  --cream: #f6efdc;
  --mist: #a9b2d0;
}

html, body { background: var(--night) }

.page {
  --background: var(--night);
  --card: var(--panel);
  --popover: var(--panel);
  --muted: #222a4c;
  --secondary: #2a3358;
  --accent: #333d68;
  --border: #333d68;
  --muted-foreground: var(--mist);

  max-width: 1240px;
  margin: auto;
  padding: 0 16px 32px;
  background: var(--night);
  color: var(--cream);
}

button { touch-action: manipulation }

.page > header {
  display: flex;
  flex-wrap: wrap;
  align-items: center;
  gap: 4px;
  padding: 10px 0;
}

h1 {
  margin: 0 auto 0 0;
  font-size: 1.9rem;
}

main {
  display: grid;
  grid-template-columns: minmax(0, 1fr) 350px;
  grid-template-rows: auto 1fr;
  gap: 12px;
}

.panel {
  padding: 12px 16px;
  border-radius: 14px;
  background: var(--panel);
}

.belfry {
  display: flex;
  flex-direction: column;
  grid-row: span 2;
  gap: 10px;
}

/* The invitation lies over the chart, which is empty until the week starts. */
.under-map { display: grid }
.under-map > * { grid-area: 1 / 1; min-width: 0 }
.under-map > .invitation { z-index: 1; align-self: center; margin: 0 24px 0 22% }

.stars { margin-left: auto; color: var(--gold) }
.stars span { color: var(--mist) }

.hint {
  margin: auto 0;
  color: var(--mist);
  font: italic 1.05rem / 1.35 var(--font-heading);
  text-align: center;
}

@media (width < 860px) {
  main { grid-template-columns: minmax(0, 1fr) }
  .page { padding-inline: 8px }
  .belfry { grid-row: auto }

  /* On a phone, the bell has to be in reach while the map is in sight. */
  .belfry figure { order: 1 }
}
