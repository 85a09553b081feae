.explanation { flex: 1 1 24rem }
.sentence { font: 1.05rem / 1.4 var(--font-story); white-space: normal; overflow-wrap: anywhere }
.strength { display: inline-flex; gap: 0.6rem; align-items: center }
.track { width: 6rem; border-radius: 1rem; background: var(--border) }
.bar { display: block; height: 0.5rem; border-radius: inherit; background: var(--primary) }
