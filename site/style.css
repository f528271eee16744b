@import "stet/look";

@palette { color: #a8403a; gray: warm }

:root {
  --font-heading: "Iowan Old Style", "Palatino Linotype", Palatino, Georgia, "Liberation Serif", serif;
  --paper: #f8f0de;
  --rule: #e0d2b4;
  --walnut: #4f3630;
  --brass: #cf9f45;
}

.workshop {
  display: grid;
  grid-template:
    "masthead toolbar" auto
    "controls stage" minmax(0, 1fr)
    "card stage" auto
    / 22.5rem minmax(0, 1fr);
  height: 100dvh;
  background: var(--paper);
}

.masthead { grid-area: masthead; padding: 0.6rem 1.1rem 0.4rem; }
.masthead h1 { margin: 0; font-size: 1.65rem; line-height: 1.15; color: var(--walnut); }
.masthead p { margin: 0; font-size: 0.8rem; color: var(--muted-foreground); }

.controls {
  grid-area: controls;
  display: grid;
  grid-template-columns: minmax(0, 1fr);
  gap: 0.6rem;
  align-content: start;
  padding: 0.5rem 1.1rem 1rem;
  overflow-y: auto;
}

.toolbar {
  grid-area: toolbar;
  display: flex;
  flex-wrap: wrap;
  align-items: center;
  gap: 0.5rem 0.75rem;
  padding: 0.5rem 0.9rem 0.5rem 0;
}

.toolbar .title { flex: 1 1 11rem; width: 0; font: italic 1.45rem var(--font-heading); }
.toolbar .actions { display: flex; }

/* A quiet field reads as plain text until it's pointed at. */
input.quiet:not(:hover, :focus) { border-color: transparent; background: none; box-shadow: none; }

/* Or the browser may scroll to hold its text still, which an emoji can shift by a pixel. */
input.quiet { overflow-anchor: none; }

.stage {
  grid-area: stage;
  min-height: 0;
  margin: 0 0.9rem 0.9rem 0;
  overflow: hidden;
  border: 2px solid var(--walnut);
  border-radius: 0.6rem;
}

.stage .picture { display: block; width: 100%; height: 100%; overflow: visible; }

.notebook [role="tabpanel"] { padding-top: 0.6rem; }
.notebook [role="combobox"] { width: 100%; }
.aside { margin: 0.5rem 0 0; font-size: 0.8rem; color: var(--muted-foreground); }

.entries { margin: 0.3rem 0 0; padding: 0; list-style: none; outline: none; }

.entries li {
  display: flex;
  align-items: center;
  gap: 0.2rem;
  border-bottom: 1px solid var(--rule);
}

.entries label { flex: 1; gap: 0; min-width: 0; padding-bottom: 0.25rem; }

.entries input {
  flex: 1;
  min-width: 0;
  min-height: 0;
  height: 2rem;
  padding: 0 0.4rem;
  font: 1.05rem var(--font-heading);
}

.entries input:not(:focus)::placeholder { color: var(--foreground); opacity: 1; }
.entries small { padding-inline: 0.45rem; font-size: 0.75rem; color: var(--muted-foreground); }
.entries li:has(.asked) { flex-wrap: wrap; row-gap: 0; }

/* A kind and a number take their space from the field, and never wrap the row, in any font. */
.entries li > small {
  flex: 99 1 0;
  max-width: max-content;
  overflow: hidden;
  text-overflow: ellipsis;
  white-space: nowrap;
}

.entries .asked {
  flex-basis: 100%;
  min-width: 0;
  margin: -0.2rem 0 0.2rem;
  padding-inline: 0.45rem;
  font-size: 0.75rem;
  line-height: 1.25;
  color: var(--primary);
}

/* A line that quotes a name would push the rows about if it wrapped as the name was typed. */
.asked span { display: block; }
.asked span:has(bdi) { white-space: nowrap; }
.asked bdi { display: inline-block; overflow: hidden; text-overflow: ellipsis; vertical-align: top; }

.residents input { height: 1.6rem; }

.residents .place {
  max-width: 50%;
  font-size: 0.85rem;
  text-align: end;
  white-space: normal;
  overflow-wrap: anywhere;
}

.houses h2 {
  margin: 0.6rem 0.45rem 0;
  font: 0.68rem var(--font-sans);
  letter-spacing: 0.08em;
  text-transform: uppercase;
  color: var(--muted-foreground);
}

.houses .plain {
  display: grid;
  flex: 1;
  justify-content: start;
  padding-block: 0.5rem;
  text-align: start;
  white-space: normal;
  overflow-wrap: anywhere;
}

.houses .plain:hover { background: #fffaf0; }
.houses .aside { margin-inline: 0.45rem; }
.houses strong { padding-inline: 0.45rem; font: italic 1.1rem var(--font-heading); }

/* A question or a toast may quote a house's name. */
dialog, [data-kind] { overflow-wrap: anywhere; }

.unsaved {
  position: fixed;
  inset: auto 1rem 1rem;
  z-index: 2;
  width: fit-content;
  margin: 0 auto;
  padding: 0.75rem 1rem;
  border-radius: 0.6rem;
  background: var(--foreground);
  color: var(--background);
}

.unsaved button { margin-inline-start: 0.5rem; color: inherit; text-decoration: underline; }

/* A toast would cover it in a narrow window. */
.unsaved ~ * .toasts { --toasts-inset: auto 1rem 6rem auto; }

.entries li.chosen { background: #ffd94a38; }
button.locked, button.locked:hover { background: #ffd94a; color: var(--walnut); }

.room-card {
  grid-area: card;
  max-height: 44dvh;
  margin: 0.4rem 0.9rem 0.9rem;
  padding: 0.65rem 0.8rem;
  overflow-y: auto;
  overflow-wrap: anywhere;
  border: 1px solid var(--brass);
  border-radius: 0.6rem;
  background: #fffdf6;
  outline: none;
}

/* It quotes names as they're typed, and would push the controls about if it grew with them. */
.room-card:has(h2) { height: 19rem; }

.room-card header { display: flex; align-items: center; gap: 0.3rem; }
.room-card header:has(h2) { align-items: start; }
.room-card header > :first-child { flex: 1; margin: 0; }
.room-card h2 { margin: 0; font: bold 1.35rem/1.1 var(--font-heading); }
.room-card p { margin: 0.35rem 0 0; font: 0.97rem/1.3 var(--font-heading); }
.room-card .directions { font-style: italic; }
.room-card .inventory, .room-card small { color: var(--muted-foreground); }

/* They stay in sight, however far a long name would push them down. */
.choices {
  position: sticky;
  bottom: -0.65rem;
  display: grid;
  grid-template-columns: auto minmax(0, 3fr) auto minmax(0, 2fr);
  gap: 0.3rem 0.4rem;
  padding-block: 0.3rem;
  background: inherit;
}

.choices label {
  grid-column: span 2;
  grid-template-columns: subgrid;
  align-items: center;
  gap: inherit;
  font-size: 0.8rem;
  white-space: nowrap;
}

.choices .neighbor { grid-column: 1 / -1; }

.choices select {
  grid-column: 2 / -1;
  width: 100%;
  min-width: 0;
  min-height: 0;
  height: 1.9rem;
  padding: 0 1.6rem 0 0.3rem;
  text-overflow: ellipsis;
}

/* On the narrowest phone, lining up with its longer label would cut a floor's name short. */
@media (width < 22rem) {
  .choices .fireplace { grid-template-columns: auto minmax(0, 1fr); }
}

@media (max-width: 56rem) {
  :root { --stage-height: min(92vw, 50dvh); }

  .workshop {
    grid-template: "masthead" "toolbar" "stage" var(--stage-height) "card" "controls" / minmax(0, 1fr);
    height: auto;
  }

  .toolbar { padding: 0.2rem 0.6rem 0.6rem; justify-content: space-between; }
  .toolbar .title { flex-basis: 55%; }
  .toolbar .segmented, .toolbar .rebuild { order: 1; }

  /* The house stays in sight while the dials and the list scroll under it. */
  .stage { position: sticky; top: 0; z-index: 1; margin: 0 0.6rem; }

  /* So a control that takes the focus has to be scrolled out from under it. */
  html:has(.controls :focus, .room-card :focus) { scroll-padding-top: calc(var(--stage-height) + 0.5rem); }

  /* A tab brings the top of its panel with it. A panel that took the focus while out of sight would
     be centered, which puts its top under the picture. */
  .notebook [role="tab"] { scroll-margin-bottom: 3rem; }
}
