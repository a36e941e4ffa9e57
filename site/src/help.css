.help {
  width: min(58rem, 100% - 16px);
  max-width: none;
}

.columns { --column-width: 20rem; margin-top: 12px }

h2 { margin: 0; font: bold 1.6rem var(--font-heading) }
p { margin: 0 }
b { color: var(--gold) }
