.board {
  display: grid;
  grid-template:
    "sheet header" auto
    "sheet fields" minmax(0, 1fr)
    "sheet footer" auto
    / minmax(0, 1fr) 23rem;
  gap: 0;
  width: min(66rem, 100% - 3rem);
  max-width: none;
  height: min(50rem, 100% - 3rem);
  max-height: none;
  margin: auto;
  padding: 0;
  overflow: hidden;
  border: 1px solid #523a27;
  background: var(--wood);
  color: var(--paper);
}

header { grid-area: header; display: flex; align-items: center; justify-content: space-between; gap: 0.5rem; margin: 0; padding: 1rem 1.1rem 0.5rem; }
h2 { margin: 0; color: #eab389; font-size: 1.4rem; font-style: italic; font-weight: 400; outline: none; }
h3 { display: flex; justify-content: space-between; align-items: baseline; margin: 1rem 0 0.3rem; font: 1.1rem var(--font-heading); }
.advice { margin: 0 0 0.4rem; }
h3 small, .heads, .advice { color: #c4b299; font: 0.8rem var(--font-sans); }

.fields { grid-area: fields; margin: 0; padding: 0.3rem 1.1rem 0.8rem; overflow-y: auto; }
label { font: 1.1rem var(--font-heading); }
input { width: 100%; min-width: 0; font: 1rem var(--font-sans); }
details { margin: 0 0 0.6rem; }
details button { justify-content: space-between; width: 100%; margin: 0 0 0.3rem; }
details span { overflow: hidden; text-overflow: ellipsis; }
details small { color: #c4b299; }

.ribs { display: grid; grid-template-columns: repeat(6, minmax(0, 1fr)); gap: 0.2rem; }
.ribs button { flex-direction: column; gap: 0; height: auto; padding: 0.25rem 0; font-size: 0.72rem; font-weight: 400; }
.ribs :global(svg) { width: min(2.9rem, 100%); height: auto; fill: #87959b; }
.ribs [aria-pressed="true"] { background: #3a2d22; box-shadow: inset 0 0 0 1.5px var(--gold); }
.ribs [aria-pressed="true"] :global(svg) { fill: #e2edf1; }

ol { margin: 0; padding: 0; list-style: none; outline: none; }
.mark { display: grid; grid-template-columns: 1.5rem 1fr 1fr 2.3rem; align-items: center; gap: 0.45rem; margin: 0 0 0.3rem; }
.pin { border-radius: 50%; background: var(--paper); color: var(--ink); font-size: 0.75rem; font-weight: 600; line-height: 1.5rem; text-align: center; }
.chosen .pin { background: var(--gold); }
.add { width: 100%; margin-top: 0.2rem; }

footer { grid-area: footer; display: grid; grid-template-columns: auto 1fr; gap: 0 0.5rem; margin: 0; padding: 0.7rem 1.1rem; background: #2b2019; }
#answer { grid-column: 1 / -1; }
#answer p { display: flex; align-items: center; gap: 0.5rem; margin: 0 0 0.6rem; color: var(--gold); font-size: 0.9rem; line-height: 1.25; }
#answer .refusal { color: #ffa89c; }

@media (max-width: 900px), (max-height: 34rem) {
  .board { grid-template-columns: minmax(0, 1fr) 19.5rem; width: 100%; height: 100%; border: 0; border-radius: 0; }
  header { padding: 0.3rem 0.6rem; }
  h2 { font-size: 1.15rem; }
  .fields { padding-inline: 0.6rem; }
  footer { padding: 0.4rem 0.6rem; }
  footer button.large { height: 2.5rem; }
  #answer p { margin-bottom: 0.35rem; font-size: 0.8rem; }
}

/* An upright phone has the sheet above the fields. */
@media (max-width: 34.99rem), (max-width: 900px) and (orientation: portrait) {
  .board { grid-template: "header" auto "sheet" 44% "fields" minmax(0, 1fr) "footer" auto / minmax(0, 1fr); }
}
