.masthead { display: flex; align-items: center; gap: .5rem; max-width: calc(max(26rem, 100dvh - 8.25rem) + 32.25rem); height: 3.75rem; margin: 0 auto; padding: 0 1.25rem }
.masthead > svg { flex: none; width: 2.4rem }
.masthead b { margin-inline-end: auto; font: 700 1.3rem/1 var(--font-heading); color: var(--primary-text) }

.recess { display: grid; place-content: center; justify-items: center; gap: 1rem; min-height: 70dvh; padding: 1rem; font: italic 1.3rem var(--font-heading) }
.recess svg { width: 7rem; animation: fret .7s ease-in-out infinite alternate }
@keyframes fret { from { rotate: -6deg } to { rotate: 6deg } }

@media (max-width: 859px) {
  .masthead { max-width: 40rem; height: 3.25rem; gap: .3rem; padding: 0 .5rem }
  .masthead b { font-size: 1.1rem }
}
