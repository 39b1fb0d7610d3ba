/* It keeps its height as witnesses are called and marked, so that nothing moves under the pointer. */
.cross-examination {
  display: grid;
  align-content: center;
  gap: .25rem;
  min-height: 4.4rem;
  padding: .3rem .6rem;
  border: 2px dashed var(--rule);
  border-radius: 12px;
}

.supposing { border-color: var(--muted-foreground); background: var(--sheet) }

h2 { margin: 0; font-size: 1rem; line-height: 1.2 }
p { margin: 0; font-size: .85rem; line-height: 1.25 }
.notice { text-align: center; color: var(--muted-foreground) }

/* There's room for a reason from the start, so that it's on screen when it comes. */
.finding { min-height: 2lh }
.finding b { color: var(--alarm) }

.choices { display: flex; flex-wrap: wrap; gap: .4rem }
.choices > * { flex: 1 }
.choices > :not(.primary) { box-shadow: inset 0 0 0 1px var(--rule) }

/* With large text on a phone, the Suppose buttons take a row each. */
@media (width < 20em) {
  .cross-examination { min-height: 8.4rem }
}
