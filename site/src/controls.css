.readings {
  display: flex;
  justify-content: space-between;
  margin: 0;
}

.readings div:last-child { text-align: right }

dt {
  color: var(--mist);
  font-size: 0.75rem;
  letter-spacing: 0.08em;
  text-transform: uppercase;
}

dd {
  margin: 0;
  font: 1.9rem / 1.1 var(--font-heading);
  font-variant-numeric: lining-nums tabular-nums;
}

.watching { align-self: center }

.watching dd {
  padding: 2px 7px;
  border-radius: 1em;
  background: var(--gold);
  color: #2b1d05;
  font: bold 0.75rem / 1.4 var(--font-sans);
}

.rope {
  width: 100%;
  height: 3.6rem;
  border: 0;
  background: linear-gradient(#ffe08a, #eeb23f);
  box-shadow: 0 4px 22px #f5c45138;
  color: #2b1d05;
  font: bold 1.35rem var(--font-heading);
}

.rope[aria-disabled="true"] {
  background: #2a3358;
  box-shadow: none;
  color: var(--mist);
  font-weight: normal;
  opacity: 1;
}

.pacing {
  display: grid;
  grid-template-columns: repeat(3, 1fr);
  gap: 8px;
}

.pacing [aria-pressed="true"] {
  border-color: var(--gold);
  color: var(--gold);
}
