.ticket {
  grid-area: ticket;
  margin: 0 1.1rem;
  padding: 1rem 1.1rem 0.7rem;
  border-radius: 3px;
  background: var(--paper);
  color: var(--ink);
  box-shadow: 0 6px 18px rgb(0 0 0 / 0.4);
  rotate: -0.8deg;
}

h2 { margin: 0; font-size: 1.45rem; overflow-wrap: anywhere; }
p { margin: 0; }
.customer, dt { color: var(--faded-ink); font-size: 0.82rem; }
.request { margin-top: 0.5rem; font: italic 1rem/1.3 var(--font-heading); }

dl {
  display: flex;
  justify-content: space-between;
  margin: 0.7rem 0 0;
  padding-top: 0.55rem;
  border-top: 1px dashed #b7a487;
}

dd { margin: 0; font: 700 1.6rem/1.15 var(--font-heading); font-variant-numeric: lining-nums; }
dl div:last-child { text-align: right; }

@media (max-width: 900px), (max-height: 34rem) {
  .ticket {
    display: grid;
    grid-template-columns: 1fr auto;
    column-gap: 0.6rem;
    margin: 0;
    padding: 0.45rem 0.8rem;
    border-radius: 0;
    rotate: none;
  }

  h2, dd { font-size: 1.15rem; }
  .customer, dt { font-size: 0.75rem; }
  .request { grid-column: 1 / -1; margin-top: 0.15rem; font-size: 0.88rem; }
  dl { grid-area: 1 / 2 / 3; gap: 0.9rem; margin: 0; padding: 0; border: 0; }
}
