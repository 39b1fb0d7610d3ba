.hearing { display: grid; grid-template-columns: minmax(0, 1fr); gap: .7rem 1.75rem; max-width: 640px; margin: 0 auto; padding: 0 .5rem 1rem }

.exhibit { position: relative }
.proceedings { display: grid; align-content: start; gap: .5rem }

h1 { margin: 0; font-size: 1.9rem; line-height: 1.15 }
hgroup p { margin: .15rem 0 0; font: italic 1.02rem/1.3 var(--font-heading) }

hgroup .primer { margin-top: .5rem; font: .92rem/1.35 var(--font-sans); color: var(--foreground) }

/* With a screenful below it, the garden isn't pulled down when the court has less to say. */
@media (width < calc(344px + 32.25em)) {
  .proceedings { min-height: calc(100vh - 4rem) }
}

/*
 * On a wide screen the garden is as large as the window's height allows, with the court beside it.
 * A screen is wide if it has 344px for the garden, which doesn't grow with the text, and 32.25em for
 * the court and the gaps, which do. The other sheets repeat this sum.
 */
@media (width >= calc(344px + 32.25em)) {
  .hearing {
    grid-template: auto 1fr / minmax(0, max(416px, 100dvh - 8.25rem)) minmax(22rem, 28rem);
    justify-content: center;
    align-items: start;
    max-width: none;
    min-height: 100dvh;
    padding: 0 1.25rem .5rem;
  }

  /*
   * How much the court says mustn't move the garden. So the page always has a scroll bar, and is long
   * enough for the garden to have stuck before its end. The garden sticks by its foot, which keeps the
   * end of the page from pushing it up in a window that's too low for it.
   */
  .exhibit { grid-area: 1 / 1 / span 2; align-self: end; position: sticky; bottom: .75rem; min-height: calc(100dvh - 1.25rem) }
}
