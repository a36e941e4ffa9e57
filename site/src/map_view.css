.map {
  position: relative;
  container-type: inline-size;
  aspect-ratio: 1000 / 560;
  overflow: hidden;
  border-radius: 14px;
  background: #9dbf72;
}

canvas {
  position: absolute;
  inset: 0;
  width: 100%;
  height: 100%;
}

/* paint/labels.stet names the sizes below that it follows, to letter the tags alike and keep them clear. */
.label {
  position: absolute;
  translate: -50% -50%;
  padding: 0.1em 0.65em;
  border-radius: 1em;
  font-size: max(9.5px, 1.5cqw);
  font-variant-numeric: tabular-nums;
  line-height: 1.45;
  white-space: nowrap;
  pointer-events: none;
}

.village { background: #161c36e6 }

.village span { color: var(--mist) }

.delay {
  background: #fff0b5e6;
  color: #4a3708;
  font-size: max(8px, 1.25cqw);
}

/* On a small map the labels close up, so that they stay clear of each other and of the edge. */
@container (width < 600px) {
  .village { padding-inline: 0.25em; font-size: min(9.5px, 2.55cqw) }
  .village span { display: none }
  .delay { padding: 0 0.35em; font-size: min(8px, 2.4cqw); line-height: 1.25 }
}

.tower button {
  display: block;
  width: 8cqw;
  height: 11cqw;
  background: none;
  cursor: pointer;
  pointer-events: auto;
}

.tower button:disabled { cursor: default }
