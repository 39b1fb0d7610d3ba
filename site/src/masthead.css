/* site/layout.css sizes the bar and its title, to match the page below. */
.masthead { display: flex; align-items: center }
.masthead > svg { flex: none; width: 2.4rem }
.masthead b { margin-inline-end: auto; font-family: var(--font-heading); font-weight: 700; line-height: 1; color: var(--primary-text) }

/* With large text on a phone, the title needs a row to itself. */
@media (width < 20em) {
  .masthead { flex-wrap: wrap; justify-content: end; row-gap: 0; padding-top: .3rem }
  .masthead b { width: calc(100% - 2.7rem) }
}
