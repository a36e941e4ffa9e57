.map {
  position: relative;
  aspect-ratio: 1000 / 560;
  overflow: hidden;
  border-radius: 14px;
  background: #9dbf72;
}

canvas {
  position: absolute;
  inset: 0;
  width: 100%;
  height: 100%;
}
