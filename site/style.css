@import "stet/look";

@palette { color: #f5c451; gray: cool }

:root {
  --font-heading: "Iowan Old Style", "Palatino Linotype", Palatino, Georgia, "Liberation Serif", serif;
  --font-size: 15px;
  --radius: 10px;
  --night: #11162a;
  --panel: #1b2240;
  --gold: #ffd76a;
  --cream: #f6efdc;
  --mist: #a9b2d0;
}

body { min-height: 100dvh; background: var(--night) }

.page {
  --background: var(--night);
  --card: var(--panel);
  --popover: var(--panel);
  --muted: #222a4c;
  --secondary: #2a3358;
  --accent: #333d68;
  --border: #333d68;
  --muted-foreground: var(--mist);

  /* The map narrows in a short window, so that the chart stays in sight below it. */
  max-width: clamp(960px, 178vh - 180px, 1700px);
  margin: auto;
  padding: 0 16px 32px;
  background: var(--night);
  color: var(--cream);
}

button { touch-action: manipulation }

.page > header {
  display: flex;
  flex-wrap: wrap;
  align-items: center;
  gap: 4px;
  padding: 10px 0;
}

.masthead {
  display: flex;
  flex: 1 0 auto;
  align-items: center;
  justify-content: space-between;
  gap: 8px;
  padding-right: 8px;
}

h1 { margin: 0; font-size: 1.9rem }
#par { margin: 0; color: var(--mist) }

main {
  display: grid;
  grid-template-columns: minmax(0, 1fr) clamp(320px, 29%, 440px);
  grid-template-rows: auto 1fr;
  gap: 12px;
}

.panel {
  padding: 12px 16px;
  border-radius: 14px;
  background: var(--panel);
}

.belfry {
  position: relative;
  display: flex;
  flex-direction: column;
  grid-row: span 2;
  gap: 10px;
}

/* The invitation lies over the chart, which is empty until the week starts. */
.drift, .invitation { grid-area: 2 / 1 }
.invitation { z-index: 1; align-self: center; margin: 0 24px 0 22% }

.stars { color: var(--gold) }
.stars span { color: var(--mist) }

.hint {
  margin: auto 0;
  color: var(--mist);
  font: italic 1.05rem / 1.35 var(--font-heading);
  text-align: center;
}

@media (width < 860px) {
  main { grid-template-columns: minmax(0, 1fr) }
  .page { padding-inline: 8px }
  .belfry { grid-area: 2 / 1 }

  /* On a phone, the bell has to be in reach while the map is in sight. */
  .belfry figure { order: 1 }
  .hint { order: 2 }

  .drift { grid-row: 3 }
  .invitation { align-self: start; min-height: 16.5rem; margin: 0 }
}

@media (width < 700px) {
  .masthead { width: 100% }
  h1 { font-size: 1.5rem }

  /* A long title is cut short, and doesn't push the tools onto another row. */
  .picker { flex: 1 1 0; min-width: 0 }
  #valleys { max-width: 100% }
  #valleys span { overflow: hidden; text-overflow: ellipsis; white-space: nowrap }
}
