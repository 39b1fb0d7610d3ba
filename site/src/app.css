.recess { display: grid; place-content: center; justify-items: center; gap: 1rem; min-height: 70dvh; padding: 1rem; font: italic 1.3rem var(--font-heading) }
.recess svg { width: 7rem; animation: fret .7s ease-in-out infinite alternate }
@keyframes fret { from { rotate: -6deg } to { rotate: 6deg } }
