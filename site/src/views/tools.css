.group { display: flex; align-items: center; gap: 0.15rem; }
.finish { gap: 0.5rem; }

.tool {
  flex-direction: column;
  gap: 0.3rem;
  min-width: 2.6rem;
  height: auto;
  padding: 0.55rem 0.35rem;
  font-size: 0.75rem;
  font-weight: 400;
  white-space: nowrap;
  touch-action: manipulation;
}

.tool :global(svg) { width: 1.35rem; height: 1.35rem; }
.rib { gap: 0; width: 3.9rem; padding: 0.25rem; }
.tool.rib :global(svg) { width: 2.9rem; height: 2.9rem; fill: #87959b; }
.rib[aria-pressed="true"] { background: #3a2d22; box-shadow: inset 0 0 0 1.5px var(--gold); }
.tool.rib[aria-pressed="true"] :global(svg) { fill: #e2edf1; }
.finish :first-child { width: 8.2rem; }
.ready { background: var(--green); color: #0c2a1c; }
.gouging, .risky { background: #d8232a; color: white; }

@media (max-width: 900px), (max-height: 34rem) {
  .group:not(.finish) { gap: 0; }
  .tool { min-width: 2.3rem; padding: 0.45rem 0.15rem; font-size: 0.66rem; }
  .rib { width: 2.8rem; padding: 0.2rem; }
  .tool.rib :global(svg) { width: 2.1rem; height: 2.1rem; }
  .finish :first-child { width: 7.6rem; }
}

/* On a phone, Press and Glaze have to share a line with the second thoughts. */
@media (max-width: 25rem), (max-height: 34rem) {
  .finish { gap: 0.35rem; }
  .finish .large { padding-inline: 0.55rem; font-size: 0.9rem; }
  .finish :first-child { width: 6.8rem; }
}
