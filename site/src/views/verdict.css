.verdict {
  grid-area: 1 / aside / -1;
  align-self: center;
  width: min(15rem, 26cqw);
  margin-right: 3cqw;
  padding: 1rem 1.1rem;
  border-radius: 3px;
  background: var(--paper);
  color: var(--ink);
  box-shadow: 0 8px 24px rgb(0 0 0 / 0.45);
  font-size: 1.7rem;
  rotate: 1.5deg;
  animation: arrive 0.45s ease-out;
  pointer-events: auto;
}

@keyframes arrive { from { opacity: 0; } }

h2 { margin: 0.4rem 0; font-size: 1.45rem; }
p { margin: 0; }
.remark { font: italic 1.05rem/1.3 var(--font-heading); }
.score { margin-top: 0.6rem; color: var(--faded-ink); font-size: 0.82rem; }
.fate { margin-top: 0.4rem; font-size: 0.82rem; font-weight: 600; }

.glazes, .onward { display: flex; gap: 0.5rem; }
.glazes button { flex-direction: column; gap: 0.3rem; width: 4.2rem; height: auto; padding: 0.45rem 0; font-size: 0.75rem; }
.glazes [aria-pressed="true"] { background: #3a2d22; box-shadow: inset 0 0 0 1.5px var(--gold); }
.glazes span { width: 2.1rem; height: 2.1rem; border-radius: 50%; box-shadow: inset 0 0.8rem 0.4rem -0.2rem; }

@media (max-width: 900px), (max-height: 34rem) {
  .verdict { width: min(13rem, 32cqw); padding: 0.6rem; font-size: 1.3rem; }
  h2 { font-size: 1.05rem; }
  .remark { font-size: 0.9rem; }
  .score, .fate { font-size: 0.75rem; }
  .glazes, .onward { width: 100%; gap: 0.25rem; }
  button { flex: 1; }
  .glazes button { width: auto; }
  .glazes span { width: 1.5rem; height: 1.5rem; }
}

/* A narrow stage has no room beside the pot, so the verdict takes the banner's place. */
@container (max-width: 28rem) {
  .verdict {
    grid-area: banner;
    display: flex;
    flex-wrap: wrap;
    align-items: center;
    column-gap: 0.4rem;
    width: auto;
    margin: 0.3rem 0.3rem 0;
    padding: 0.3rem 0.5rem;
    font-size: 1rem;
    rotate: none;
  }

  h2 { margin: 0; }
  p { width: 100%; }
  .remark { line-height: 1.15; }
  .score, .fate { margin-top: 0.1rem; line-height: 1.2; }
}
