/*
 * The page has two layouts. A narrow window has the court below the garden, and a wide one has it
 * beside. All that differs between them is here, since sheets can't share a media query. The views'
 * own sheets come later, and would override these properties, so they leave them unset.
 *
 * Every breakpoint is in em, so that it moves with the browser's font size. Several sheets use 20em
 * to mean large text on a phone, as a 360px screen is less than that once the font is over 18px.
 */

/* Narrow */

.masthead, .hearing { max-width: 640px; margin: 0 auto }
.masthead { gap: .3rem; min-height: 3.25rem; padding: 0 .5rem }
.masthead b { font-size: 1.1rem }
.hearing { display: grid; grid-template-columns: minmax(0, 1fr); row-gap: .7rem; padding: 0 .5rem 1rem }
.exhibit { position: relative }

/* With a screenful below it, the garden isn't pulled down when the court has less to say. */
.proceedings { min-height: calc(100vh - 4rem) }

/* What the court says has to stay close to the garden, so a supposition comes first, and the picture waits for a verdict. */
.cross-examination { order: -1 }
.bench .picture:not(:has(.stamp)) { display: none }

/*
 * Wide
 *
 * A window is wide if it has 344px for the garden, which is what a 360px phone gives it, and 32.25em
 * for the court, the gutter and two margins. A media query can't read variables, so that's added up here.
 */
@media (width >= calc(344px + 32.25em)) {
  :root {
    --court-width: 28rem;
    --gutter: 1.75rem;
    --margin: 1.25rem;

    /* The garden is square, and takes the window's height, less 8.25rem for the bar and the brushes. */
    --garden-width: max(416px, 100dvh - 8.25rem);
  }

  .masthead {
    gap: .5rem;
    max-width: calc(var(--garden-width) + var(--gutter) + var(--court-width) + 2 * var(--margin));
    min-height: 3.75rem;
    padding: 0 var(--margin);
  }

  .masthead b { font-size: 1.3rem }

  .hearing {
    grid-template: auto 1fr / minmax(0, var(--garden-width)) minmax(22rem, var(--court-width));
    column-gap: var(--gutter);
    justify-content: center;
    align-items: start;
    max-width: none;
    min-height: 100dvh;
    padding: 0 var(--margin) .5rem;
  }

  /*
   * How much the court says mustn't move the garden. So the page always has a scroll bar, and is long
   * enough for the garden to have stuck before its end. The garden sticks by its foot, which keeps the
   * end of the page from pushing it up in a window that's too low for it.
   */
  .exhibit { grid-area: 1 / 1 / span 2; align-self: end; position: sticky; bottom: .75rem; min-height: calc(100dvh - 1.25rem) }

  /* The court is in sight, so it's shown whole and in order, and its first objection isn't repeated. */
  .proceedings { min-height: auto }
  .cross-examination { order: 0 }
  .bench .picture:not(:has(.stamp)) { display: block }
  .outcry { display: none }
}
