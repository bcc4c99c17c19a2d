@import "stet/look";

@palette { color: #e9b44c; gray: warm }

:root {
  --font-heading: "Iowan Old Style", "Palatino Linotype", Palatino, Georgia, "Liberation Serif", serif;
  --paper: #f4ead6;
  --ink: #33261c;
  --faded-ink: #6b5844;
  --wood: #221914;
  --gold: #ffd45e;
  --green: #6ff0b0;
}

body { margin: 0; background: var(--wood); }

.workshop {
  display: grid;
  grid-template:
    "header stage" auto
    "ticket stage" auto
    "shelf  stage" minmax(0, 1fr)
    "shelf  tools" auto
    / 19.5rem minmax(0, 1fr);
  height: 100dvh;
  min-height: 34rem;
  background: var(--wood);
}

.workshop > header {
  grid-area: header;
  display: flex;
  align-items: center;
  padding: 0.9rem 0.7rem 0.9rem 1.2rem;
}

h1, h2 { font-family: var(--font-heading); }
h1 { flex: 1; margin: 0; color: var(--paper); font-size: 1rem; font-weight: 400; line-height: 1.1; }
h1 em { display: block; color: #eab389; font-size: 1.75rem; }

.stage { grid-area: stage; position: relative; overflow: hidden; background: #1b282b; container-type: inline-size; }

/* The top row has room for the longest advice, so that the pot holds still as that changes. */
.overlay {
  position: absolute;
  inset: 0;
  display: grid;
  grid-template:
    "banner   banner" minmax(3.25rem, auto)
    "clearing aside" minmax(4rem, 1fr)
    / minmax(0, 1fr) auto;
  pointer-events: none;
}

#clearing { grid-area: clearing; }

@container (max-width: 17rem) {
  .overlay { grid-template-rows: minmax(4.25rem, auto) minmax(4rem, 1fr); }
}

.tools {
  grid-area: tools;
  display: flex;
  flex-wrap: wrap;
  align-items: center;
  justify-content: space-between;
  gap: 0.3rem 0.6rem;
  min-height: 5.6rem;
  padding: 0.5rem 1rem;
  background: #2b2019;
}

button.large { height: 3rem; padding-inline: 1rem; font-size: 1rem; font-weight: 600; white-space: nowrap; }

/* The tools need the window's whole width to stay on one line. */
@media (max-width: 1240px) {
  .workshop { grid-template-areas: "header stage" "ticket stage" "shelf stage" "tools tools"; }
}

@media (max-width: 900px), (max-height: 34rem) {
  .workshop {
    grid-template:
      "header" auto
      "ticket" auto
      "stage" max(19rem, 100svh - 19.5rem)
      "tools" auto
      "shelf" auto
      / minmax(0, 1fr);
    height: auto;
  }

  .workshop > header { padding: 0.15rem 0.3rem 0.15rem 0.8rem; }
  .tools { gap: 0.3rem; padding: 0.5rem; }
  h1, h1 em { display: inline; font-size: 1.15rem; }
}

/* A phone on its side has no room under the wheel, so the rest scrolls beside it. */
@media (max-height: 34rem) and (min-width: 35rem) {
  .workshop {
    grid-template:
      "stage header" auto
      "stage ticket" auto
      "stage tools" auto
      "stage shelf" auto
      / minmax(0, 1fr) 22.5rem;
  }

  .stage { position: sticky; top: 0; height: 100dvh; }
}
