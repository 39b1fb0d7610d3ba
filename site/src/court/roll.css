.roll { display: grid; grid-template-columns: repeat(auto-fill, minmax(8.6rem, 1fr)); gap: .35rem; margin: 0; padding: 0; list-style: none }

li {
  margin: 0;
  padding: .25rem .35rem;
  border-radius: 10px;
  background: color-mix(in srgb, var(--family) 17%, var(--sheet));
}

p { display: flex; justify-content: space-between; align-items: baseline; margin: 0 0 .1rem; line-height: 1.2; white-space: nowrap }
b { font: 700 .9rem var(--font-heading) }
small { font-size: .7rem; color: inherit }
.members { display: grid; grid-template-columns: repeat(4, minmax(0, 2.5rem)); padding-bottom: .6rem }
.members :global(.name) { visibility: visible; top: 98%; background: none; color: inherit; font-size: .62rem }
