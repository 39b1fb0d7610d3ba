/* site/layout.css places the garden and the court. */
.proceedings { display: grid; align-content: start; gap: .5rem }

h1 { margin: 0; font-size: 1.9rem; line-height: 1.15 }
hgroup p { margin: .15rem 0 0; font: italic 1.02rem/1.3 var(--font-heading) }

hgroup .primer { margin-top: .5rem; font: .92rem/1.35 var(--font-sans); color: var(--foreground) }
