.tale-cards {
  display: grid;
  grid-template-columns: repeat(auto-fill, minmax(min(19rem, 100%), 1fr));
  gap: 1rem;
  padding: 0;
  list-style: none;
}

.tale-card {
  position: relative;
  display: grid;
  gap: 0.4rem;
  align-content: start;
  overflow-wrap: anywhere;
}

.tale-card:hover { border-color: var(--primary) }

/* The title's link covers the whole card. */
.tale-card a { color: inherit; text-decoration: none }
.tale-card a::after { content: ""; position: absolute; inset: 0 }
