h2 { font-size: 1.8rem }
.body { display: grid; gap: 0.6rem }
.bones { display: grid; gap: 1.25rem; padding: 0.45rem 0.9rem }

/* A row is the shaft of a bone, with a pair of knobs at each end. */
.bones > :global(li) {
  --bone: var(--ivory);
  --knob: radial-gradient(closest-side, var(--bone) 97%, transparent);
  --muted-foreground: var(--night);
  position: relative;
  isolation: isolate;
  min-height: 2.7rem;
  padding: 0.45rem 1rem 0.45rem 0.5rem;
  border: 0;
  border-radius: 0.4rem;
  background: var(--bone);
  color: var(--night);
}

.bones > :global(li):has(.new-bone) { --bone: var(--gold) }

.bones > :global(li)::before,
.bones > :global(li)::after {
  content: "";
  position: absolute;
  inset-block: -0.45rem;
  z-index: -1;
  width: 2rem;
  background: var(--knob) top / 2rem 2rem no-repeat, var(--knob) bottom / 2rem 2rem no-repeat;
}

.bones > :global(li)::before { left: -0.9rem }
.bones > :global(li)::after { right: -0.9rem }

.bone-text { flex: 1; min-width: 0; font: 1.1rem / 1.35 var(--font-story); overflow-wrap: anywhere }
.unwritten { font-style: italic }
.length-left { display: block; margin-top: 0.25rem; text-align: end }
.read-through { display: grid; gap: 0.4rem }
