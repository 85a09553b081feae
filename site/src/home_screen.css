.tale-cards {
  display: grid;
  grid-template-columns: repeat(auto-fill, minmax(min(19rem, 100%), 1fr));
  gap: 1rem;
  padding: 0;
  list-style: none;
}

.tale-card { display: grid; gap: 0.4rem; align-content: start; overflow-wrap: anywhere }
