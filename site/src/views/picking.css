/* The margins for what picking.stet scrolls into sight. That has no views, so app.stet names this
   sheet, and it applies to the whole page. */

/* The card takes its space from the list, so a row that's found brings the next two with it. */
@media (width > 56rem) {
  .entries li.chosen { scroll-margin-bottom: 8rem; }
}

/* The card has to clear the picture. style.css sees to that while a control has the focus, but a
   tap may not move the focus. */
@media (max-width: 56rem) {
  .controls:not(:focus-within) ~ .room-card:not(:focus-within) {
    scroll-margin-top: calc(var(--stage-height) + 0.5rem);
  }
}
