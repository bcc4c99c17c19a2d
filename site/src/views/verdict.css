.verdict {
  position: absolute;
  top: 24%;
  right: 3%;
  width: min(15rem, 26%);
  padding: 1rem 1.1rem;
  border-radius: 3px;
  background: var(--paper);
  color: var(--ink);
  box-shadow: 0 8px 24px rgb(0 0 0 / 0.45);
  font-size: 1.7rem;
  rotate: 1.5deg;
  animation: arrive 0.45s ease-out;
}

@keyframes arrive { from { opacity: 0; } }

h2 { margin: 0.4rem 0; font-size: 1.45rem; }
p { margin: 0; }
.remark { font: italic 1.05rem/1.3 var(--font-heading); }
.score { margin-top: 0.6rem; color: var(--faded-ink); font-size: 0.82rem; }
.fate { margin-top: 0.4rem; font-size: 0.82rem; font-weight: 600; }

.glazes, .onward { display: flex; gap: 0.5rem; }
.glazes button { flex-direction: column; gap: 0.3rem; width: 4.2rem; height: auto; padding: 0.45rem 0; font-size: 0.75rem; }
.glazes [aria-pressed="true"] { background: #3a2d22; box-shadow: inset 0 0 0 1.5px var(--gold); }
.glazes span { width: 2.1rem; height: 2.1rem; border-radius: 50%; box-shadow: inset 0 0.8rem 0.4rem -0.2rem; }

@media (max-width: 900px), (max-height: 34rem) {
  .verdict { top: 12%; width: clamp(6.25rem, 32%, 13rem); padding: 0.6rem; font-size: 1.3rem; }
  h2 { font-size: 1.05rem; }
  .remark { font-size: 0.9rem; }
  .score, .fate { font-size: 0.75rem; }
  .glazes, .onward { width: 100%; gap: 0.25rem; }
  button { flex: 1; }
  .glazes button { width: auto; }
  .glazes span { width: 1.5rem; height: 1.5rem; }
}
