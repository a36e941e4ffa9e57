.invitation {
  display: flex;
  flex-wrap: wrap;
  align-items: center;
  place-content: center;
  gap: 10px 24px;
  padding: 16px 22px;
  border: 1px solid #ffd76a55;
  border-radius: 14px;
  background: #171d38;
  box-shadow: 0 10px 40px #0008;
}

.invitation p { flex: 1 1 13rem }
.invitation .lost { flex-basis: 100%; color: #ff9f8f; font-weight: bold }

/* It sits on the belfry's top edge and takes no room, so that no button moves when it goes. */
.welcome {
  position: absolute;
  top: -10px;
  align-self: center;
  padding: 0 12px;
  border-radius: 1em;
  background: var(--gold);
  color: #2b1d05;
  font: bold 0.9rem / 22px var(--font-sans);
}

/* The words take all the room that the week's buttons had, so that a late tap lands on nothing. */
.result {
  display: grid;
  grid-template-rows: minmax(11rem, auto) auto;
  flex: 1;
  place-items: center;
  gap: 12px;
  padding: 8px 0;
  text-align: center;
  text-wrap: balance;
}

.result footer { justify-content: center }
.result strong { font-size: 1.8rem }
.result :global(.stars) { display: block; font-size: 2.4rem }

p { margin: 0 }

strong {
  display: block;
  color: var(--gold);
  font: bold 1.4rem var(--font-heading);
}
