.cases { display: grid; grid-template-columns: repeat(auto-fill, minmax(min(13.5rem, 100%), 1fr)); gap: .5rem; padding: 0; list-style: none }
li { display: grid; margin: 0 }
h3 { font-size: 1.25rem }

a {
  display: flex;
  flex-wrap: wrap;
  align-items: center;
  justify-content: space-between;
  gap: .15rem;
  padding: .6rem .8rem;
  border: 1px solid var(--rule);
  border-radius: 10px;
  background: var(--sheet);
  color: inherit;
  text-decoration: none;
}

a:hover, a[aria-current] { border-color: var(--primary-text); box-shadow: 0 0 0 1px var(--primary-text) }
b { width: 100%; font: 700 1.1rem var(--font-heading) }
small { color: var(--muted-foreground) }
.stamp { font-size: .72rem }

/* The margin clears the low corner of a tilted stamp. */
.tally { width: 100%; margin-top: .2rem; color: inherit }

/* Titles stay level across a row in which only some entries have a tally. */
.cases:has(.tally) a { align-content: start }
