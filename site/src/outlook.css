/* Its height is fixed, so that no button moves when a row goes. */
.outlook { height: 4.5rem }

p {
  margin: 0 0 2px;
  color: var(--mist);
  font-size: 0.8rem;
}

.prospect {
  display: grid;
  grid-template-columns: 5.6rem 1fr 4.8rem;
  align-items: center;
  color: var(--mist);
  white-space: nowrap;
}

.main { color: var(--gold) }
.wins { color: #7df0a8 }

.bar {
  height: 8px;
  border-radius: 4px;
  background: var(--night);
}

.bar div {
  height: 100%;
  border-radius: inherit;
  background: currentColor;
}

b {
  font-variant-numeric: tabular-nums;
  text-align: right;
}
