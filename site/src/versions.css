.versions { display: grid; gap: 1rem; max-width: 48rem; margin: 0; padding: 0; list-style: none }
.version { display: grid; gap: 0.75rem }
