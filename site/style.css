@import "stet/look";

@palette { color: #f5c451; gray: cool }

:root {
  --font-heading: "Iowan Old Style", "Palatino Linotype", Palatino, Georgia, "Liberation Serif", serif;
  --font-size: 15px;
  --radius: 10px;
  --night: #11162a;
  --panel: #1b2240;
  --gold: #ffd76a;
  --cream: #f6efdc;
  --mist: #a9b2d0;
}

html, body { background: var(--night) }

.page {
  max-width: 1240px;
  margin: auto;
  padding: 0 16px 32px;
  background: var(--night);
  color: var(--cream);
}
