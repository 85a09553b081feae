/* Whoever draws a part sets its color, and --unit, which is a two-hundredth of its width. */
.piece { position: relative }
.piece-ribs, .piece-legs { flex: 1 0 calc(var(--unit) * 76) }
.piece-spine { flex: 1 0 calc(var(--unit) * 24) }

svg { display: block; width: 100%; overflow: visible }
.stretched { position: absolute; inset: 0; height: 100% }

.solid { fill: currentColor }
.hollow { fill: var(--night) }
.crack { fill: none; stroke: var(--night); stroke-width: 2; stroke-linecap: round }

/* These keep their thickness however far they're stretched. */
.long, .knob, .finger, .rib, .shaft, .vertebrae {
  fill: none;
  stroke: currentColor;
  stroke-width: calc(var(--unit) * var(--thickness));
  stroke-linecap: round;
  vector-effect: non-scaling-stroke;
}

.finger { --thickness: 4 }
.long, .rib { --thickness: 7.5 }
.shaft { --thickness: 11 }
.knob { --thickness: 14 }

.vertebrae {
  --thickness: 15;
  stroke-dasharray: calc(var(--unit) * 10) calc(var(--unit) * 3);
  stroke-linecap: butt;
}
