.stand {
  display: grid;
  grid-template: auto auto 1fr / 3.4rem 1fr;
  gap: .1rem .6rem;
  padding: .5rem .7rem;
  border: 1px solid var(--rule);
  border-radius: 12px;
  background: var(--sheet);
}

.vacant { grid-area: 1 / 1 / -1 / -1; place-self: center; max-width: 21rem; text-align: center; color: var(--muted-foreground) }
.portrait { grid-row: span 3; align-self: center }
header { display: flex; flex-wrap: wrap; align-items: center; gap: .3rem }
h2 { margin: 0 auto 0 0; font-size: 1.1rem; white-space: nowrap }
p { margin: 0 }
.statement { font: italic 1rem/1.2 var(--font-heading) }
.in-view { font-size: .82rem; line-height: 1.25; color: var(--muted-foreground) }
.in-view b { color: var(--foreground) }

.choice-reliable[aria-pressed=true] { background: #23753a; color: #fff }
.choice-mistaken[aria-pressed=true] { background: #33241f; color: #ffd964 }
.pencil[aria-pressed=true] { background: #fdfcf7; color: #3d4450; border: 1px dashed }

/* 26.25em is 420px with the usual font, which takes in upright phones. The words need the room there. */
@media (max-width: 26.25em) {
  .stand { grid-template-columns: 2.5rem 1fr; padding-inline: .5rem }
}

/*
 * The stand has room for most testimony from the start, so that calling a witness seldom moves the
 * roll below it. It doesn't always keep its height: on a 360px touch screen, case 12 makes it grow
 * from 152px to 169px. These heights, and the widths at which they begin, were found by trial.
 */
.stand { min-height: 8.4rem }

/* Up to 1100px with the usual font, which takes in phones and tablets, it has room for one more line. */
@media (max-width: 68.75em) { .stand { min-height: 9.5rem } }

/* With large text on a phone, the testimony takes more lines. */
@media (width < 20em) { .stand { min-height: 12rem } }

/* Once the font on a 360px screen is over 22.5px, so do the buttons. */
@media (width < 16em) { .stand { min-height: 14.5rem } }
