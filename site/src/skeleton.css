.whole-body { --unit: 0.95px; margin: 0; padding: 0; list-style: none }

@media (width < 40rem) {
  .whole-body { --unit: 0.5px }
}

.bone, .joint {
  display: grid;
  grid-template-columns: calc(var(--unit) * 200) minmax(0, 1fr);
  column-gap: calc(var(--unit) * 28);
}

.figure { position: relative; display: flex; flex-direction: column; justify-content: end }
.caption { display: grid; gap: 0.35rem; align-content: center; padding-block: 0.7rem }
.caption > p { margin: 0 }
.bone-sentence { font: 1.2rem / 1.35 var(--font-story) }

.byline {
  display: flex;
  gap: 0.5rem;
  align-items: center;
  color: var(--muted-foreground);
  font-size: 0.85rem;
}

/* A wanderer is out of line with the rest of the body. */
.wanderer .figure { color: var(--wanderer); rotate: 4deg }
.wanderer .leans-left { rotate: -4deg }
.wanderer :is(.journey, .trail) { color: var(--wanderer); font-weight: 600 }

.trail { flex: none; width: 3.25rem }
.trail rect { fill: rgb(255 255 255 / 0.07) }
.trail polyline { fill: none; stroke: currentColor; stroke-width: 1.4; stroke-linejoin: round }
.trail circle { fill: currentColor }

.joint svg { position: absolute; width: 100%; height: 100% }
.sinew { fill: var(--gold) }

.thread {
  fill: none;
  stroke: var(--muted-foreground);
  stroke-dasharray: 3 3;
  stroke-width: 1.5;
  vector-effect: non-scaling-stroke;
}

.joint-label {
  display: flex;
  gap: 0.5rem;
  align-items: center;
  min-height: 1.8rem;
  color: var(--gold);
  font-size: 0.85rem;
  line-height: 1.2;
}

.joint-label::after { content: ""; flex: 1; border-top: 1px solid; opacity: 0.3 }

.joint-strength {
  display: grid;
  flex: none;
  place-items: center;
  width: 1.5rem;
  height: 1.5rem;
  border: 1px solid var(--gold);
  border-radius: 50%;
  background: var(--gold);
  color: var(--night);
}

.loose .joint-label { color: var(--muted-foreground) }
.loose .joint-label::after { border-top-style: dashed }
.loose .joint-strength { border: 1px dashed; background: none; color: inherit }

@media (width < 40rem) {
  .bone-sentence { font-size: 1.05rem }
}
