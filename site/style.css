@import "stet/look";

@palette { color: #a8403a; gray: warm }

:root {
  --font-heading: "Iowan Old Style", "Palatino Linotype", Palatino, Georgia, "Liberation Serif", serif;
  --paper: #f8f0de;
  --rule: #e0d2b4;
  --walnut: #4f3630;
  --brass: #cf9f45;
}

.workshop {
  display: grid;
  grid-template:
    "masthead toolbar" auto
    "controls stage" minmax(0, 1fr)
    "card stage" auto
    / 22.5rem minmax(0, 1fr);
  height: 100dvh;
  background: var(--paper);
}

.masthead { grid-area: masthead; padding: 0.6rem 1.1rem 0.4rem; }
.masthead h1 { margin: 0; font-size: 1.65rem; line-height: 1.15; color: var(--walnut); }
.masthead p { margin: 0; font-size: 0.8rem; color: var(--muted-foreground); }

.controls { grid-area: controls; display: grid; gap: 0.6rem; align-content: start; padding: 0.5rem 1.1rem 1rem; overflow-y: auto; }

.toolbar { grid-area: toolbar; display: flex; flex-wrap: wrap; align-items: center; gap: 0.5rem 0.75rem; padding: 0.5rem 0.9rem 0.5rem 0; }
.toolbar .title { flex: 1 1 11rem; width: 0; font: italic 1.45rem var(--font-heading); }
.toolbar .actions { display: flex; }

/* A quiet field reads as plain text until it's pointed at. */
input.quiet:not(:hover, :focus) { border-color: transparent; background: none; box-shadow: none; }

.stage { grid-area: stage; min-height: 0; margin: 0 0.9rem 0.9rem 0; overflow: hidden; border: 2px solid var(--walnut); border-radius: 0.6rem; }
.stage .picture { display: block; width: 100%; height: 100%; overflow: visible; }

@media (max-width: 56rem) {
  .workshop { grid-template: "masthead" "toolbar" "stage" min(92vw, 75dvh) "card" "controls" / minmax(0, 1fr); height: auto; }
  .toolbar { padding: 0.2rem 0.6rem 0.6rem; justify-content: space-between; }
  .toolbar .title { flex-basis: 55%; }
  .toolbar .segmented, .toolbar .rebuild { order: 1; }
  .stage { margin: 0 0.6rem; }
}
