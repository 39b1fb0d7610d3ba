.laws { display: grid; gap: .9rem; padding: 0; list-style: none }
.laws li { display: grid; grid-template-columns: min(7rem, 22vw) 1fr; gap: 1rem; align-items: center; margin: 0 }
.figures { display: grid; grid-template-columns: 1fr 1fr; align-items: end }
p { margin: 0; line-height: 1.35 }
b { display: block; font: 700 1.1rem/1.25 var(--font-heading) }

.controls { display: grid; gap: 1rem 2rem; align-items: center; padding-top: 1rem; border-top: 1px solid var(--rule) }
.pencil-help { padding-top: 1rem }
:is(.controls, .pencil-help) p { margin-top: .4rem; font-size: .88rem }

/* From 43.75em, which is 700px with the usual font, the words have room beside the list of shortcuts. */
@media (min-width: 43.75em) {
  .controls { grid-template-columns: 1fr 15rem }
}
