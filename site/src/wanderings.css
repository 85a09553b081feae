/* The padding leaves room for the buttons that zoom. */
svg { display: block; width: 100%; padding-bottom: 2rem; color: var(--ivory) }

@media (width >= 56rem) and (height >= 46rem) {
  .plate { position: sticky; top: 4rem }
}

/* The look's own buttons are lost against the plate. One that can't be pressed is an outline. */
.plate :global(.zoomable-buttons button) {
  border: 2px solid var(--ivory);
  background: var(--ivory);
  color: var(--night);
  opacity: 1;
}

.plate :global(.zoomable-buttons button:hover) { background: var(--gold) }

.plate :global(.zoomable-buttons button:is(:disabled, [aria-disabled=true])) {
  border-color: var(--muted-foreground);
  background: var(--night);
  color: var(--muted-foreground);
}

.wanderer { color: var(--wanderer) }

text { dominant-baseline: central; fill: currentColor; font-size: 15px; text-anchor: middle }
.edge { fill: var(--muted-foreground); font-size: 12px; letter-spacing: 0.08em; text-anchor: start }

.link { stroke: var(--muted-foreground); stroke-dasharray: 3 4 }
.link.held { stroke: var(--gold); stroke-dasharray: none }

.line { fill: none; stroke: currentColor; stroke-width: 2.5; opacity: 0.55; transition: opacity 0.2s }
.beads circle { fill: currentColor; stroke: var(--night); stroke-width: 2; transition: fill 0.2s }
.beads text { fill: var(--night); font-weight: 700 }

.is-following .line:not(.followed) { opacity: 0.1 }
.is-following .beads:not(.followed) circle { fill: #8a7ba1 }
.line.followed { stroke-width: 6; opacity: 1 }

.sentences { display: grid; margin: 0; padding: 0.5rem; list-style: none }

.sentences button {
  display: flex;
  gap: 0.7rem;
  align-items: start;
  justify-content: start;
  width: 100%;
  padding: 0.55rem;
  border-radius: var(--radius);
  text-align: start;
}

.sentences button:is(:hover, [aria-pressed=true]) {
  background: color-mix(in oklab, var(--primary) 14%, transparent);
}

.letter {
  display: grid;
  flex: none;
  place-items: center;
  width: 1.8rem;
  height: 1.8rem;
  border: 2px solid var(--night);
  border-radius: 50%;
  background: var(--ivory);
  color: var(--night);
  font-weight: 700;
}

.letter.wanderer { background: var(--wanderer) }
.words { min-width: 0; font: 1.05rem / 1.35 var(--font-story); overflow-wrap: anywhere }
.words small { display: block; color: var(--muted-foreground); font-family: var(--font-sans) }
