.cabinet { grid-area: shelf; display: flex; flex-direction: column; padding: 1rem 1.1rem 0; overflow-y: auto; scroll-padding-bottom: 3.5rem; }
h2 { display: flex; justify-content: space-between; align-items: baseline; margin: 0 0 0.4rem; font-size: 1.1rem; font-weight: 400; }
small { color: #c4b299; font: 0.8rem var(--font-sans); }
p { margin: 0 0 0.4rem; color: #ffa89c; font-size: 0.85rem; }

.niches, .own {
  display: grid;
  grid-template-columns: repeat(3, minmax(0, 1fr));
  border: 4px solid #523a27;
  border-bottom: 0;
  border-radius: 4px;
  background: #150f0c;
}

.niches { flex: 1; grid-template-rows: repeat(3, minmax(5rem, 1fr)); max-height: 29.5rem; }
.cabinet:has(.own) .niches { grid-template-rows: repeat(3, minmax(6rem, 1fr)); }
#own-orders { margin-top: 0.8rem; outline: none; }
.own { grid-auto-rows: 7rem; }
.own > div { position: relative; display: grid; }
.remove { position: absolute; top: 0; right: 0; width: 1.6rem; height: 1.6rem; min-height: 0; padding: 0; color: #c4b299; }
.remove :global(svg) { width: 0.85rem; height: 0.85rem; }

.plain { position: relative; display: block; height: auto; padding: 0; border-radius: 0; box-shadow: inset 0 10px 10px -6px black; }
.plain:hover { background: #271c15; }
.plain[aria-current="true"] { background: radial-gradient(at 50% 70%, #55401f, #150f0c 75%); }
canvas { position: absolute; left: 0; bottom: 1.15rem; width: 100%; height: calc(100% - 2.1rem); object-fit: contain; object-position: bottom; }
.rating { position: absolute; top: 0.25rem; left: 50%; translate: -50%; font-size: 0.7rem; }
.name { position: absolute; inset: auto 0 0; background: #523a27; color: var(--paper); font-size: 0.72rem; line-height: 1.2rem; text-align: center; }
.own .name { overflow: hidden; padding-inline: 0.2rem; text-overflow: ellipsis; white-space: nowrap; }
[aria-current="true"] .name { background: var(--gold); color: var(--ink); }

footer { position: sticky; bottom: 0; display: grid; padding: 0.4rem 0 0.8rem; background: var(--wood); }

@media (max-width: 900px), (max-height: 34rem) {
  .niches { flex: none; height: 23rem; }
}
