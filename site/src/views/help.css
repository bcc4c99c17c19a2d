.help { width: min(38rem, 100% - 2rem); }
h2 { font-size: 1.5rem; outline: none; }
p { color: var(--paper); }
ul { display: grid; gap: 0.3rem; padding: 0; list-style: none; }
li { margin: 0; }
li::before { content: ""; display: inline-block; width: 1.6rem; height: 0.6rem; margin-right: 0.6rem; border-radius: 0.3rem; }
.shaded::before { background: repeating-linear-gradient(135deg, #7c4c40 0 4px, #b5806a 4px 5px); }
.gold::before { background: var(--gold); }
.green::before { background: var(--green); }
.red::before { background: #f0222b; }
.keys { display: block; columns: 3 8rem; column-gap: 2rem; }

@media (hover: none) {
  .keys { display: none; }
}
