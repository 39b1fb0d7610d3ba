.masthead { display: flex; align-items: center; gap: .5rem; max-width: calc(max(26rem, 100dvh - 8.25rem) + 32.25rem); height: 3.75rem; margin: 0 auto; padding: 0 1.25rem }
.masthead > svg { flex: none; width: 2.4rem }
.masthead b { margin-inline-end: auto; font: 700 1.3rem/1 var(--font-heading); color: var(--primary-text) }

@media (max-width: 859px) {
  .masthead { max-width: 40rem; height: 3.25rem; gap: .3rem; padding: 0 .5rem }
  .masthead b { font-size: 1.1rem }
}
