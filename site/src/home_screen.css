.shelves {
  display: grid;
  grid-template-columns: repeat(auto-fit, minmax(min(19rem, 100%), 1fr));
  gap: 1.5rem;
  align-items: start;
}

.shelf { display: grid; gap: 0.75rem }
.shelf > *, .tale-card > * { margin: 0 }

.tale-cards {
  display: grid;
  grid-template-columns: repeat(auto-fill, minmax(min(19rem, 100%), 1fr));
  gap: 1rem;
  padding: 0;
  list-style: none;
}

.tale-card {
  position: relative;
  display: grid;
  gap: 0.6rem;
  align-content: start;
  padding: 1.25rem;
  overflow-wrap: anywhere;
}

.tale-card:hover { border-color: var(--primary) }

/* The title's link covers the whole card. */
.tale-card a { color: inherit; text-decoration: none }
.tale-card a::after { content: ""; position: absolute; inset: 0 }

.turns { display: flex; flex-wrap: wrap; gap: 0.15rem; color: var(--muted-foreground) }
.turns span { display: grid }
.turns :global(svg) { width: 1.4rem; height: 1.4rem; stroke-width: 1.5 }
.taken :global(svg) { color: var(--primary); fill: currentColor }
