figure { margin: 0 }

canvas {
  display: block;
  width: min(100%, max(230px, 100vh - 440px));
  aspect-ratio: 1;
  margin: 0 auto 6px;
}

figcaption {
  display: flex;
  justify-content: space-evenly;
  color: var(--mist);
  font-size: 0.8rem;
  white-space: nowrap;
}

i {
  display: inline-block;
  width: 9px;
  height: 9px;
  margin-right: 5px;
  border-radius: 50%;
}

.noon { background: var(--cream) }
.tonight { border: 2px solid var(--cream) }

.landing {
  border-radius: 0;
  background: var(--gold);
  transform: rotate(45deg) scale(0.85);
}
