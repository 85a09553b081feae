@import "stet/look";

@palette { color: #6b3fa0; gray: warm }

:root {
  --font-story: "Iowan Old Style", "Palatino Linotype", Palatino, Georgia, "Liberation Serif", serif;
  --font-heading: var(--font-story);
  --font-size: 1rem;
  --radius: 0.75rem;
  --background: light-dark(#faf6ee, #17131d);
  --card: light-dark(#fffdf8, #211b2a);
  --night: #251a36;
  --ivory: #f4ead3;
  --gold: #f0bf5a;
  --wanderer: #7fe3c0;
}

main { width: 100%; max-width: 68rem; margin-inline: auto }
h1 { font-size: clamp(1.9rem, 5vw, 2.6rem) }
h2, h3 { font-family: var(--font-story); letter-spacing: 0 }
h2 { font-size: 1.45rem }
h3 { font-size: 1.25rem }
.brand { font-family: var(--font-story); font-size: 1.15rem }
.me { --gap: 0.5rem; color: inherit; text-decoration: none }
.reading-width { max-width: 44rem }
.with-sidebar { display: grid; gap: 1.25rem; align-items: start; grid-template-columns: minmax(0, 1fr) }

@media (width >= 56rem) {
  .with-sidebar { grid-template-columns: minmax(0, 1fr) 23rem }
}

/* What people type can be one long word. A button that shows some of it has the class `wraps`. */
h1, h2, h3, p, .wraps { overflow-wrap: anywhere }
.wraps { max-width: 100%; height: auto; white-space: normal; text-align: start }

/* Bones are drawn on this. It goes with the look's class `dark`. */
.plate {
  padding: clamp(1rem, 3vw, 2rem);
  border-radius: calc(var(--radius) * 1.6);
  background: radial-gradient(120% 90% at 20% 0, #382653, var(--night));
  color: var(--ivory);
}

.plate.dark { --primary: var(--gold); --primary-foreground: var(--night); --muted-foreground: #c3b6d4 }

.eyebrow {
  color: var(--muted-foreground);
  font-size: 0.8rem;
  font-weight: 600;
  letter-spacing: 0.08em;
  text-transform: uppercase;
}

.with-icon { display: flex; gap: 0.4rem; align-items: center; font-size: 0.9rem }
.with-icon svg { flex: none }
.story { font: 1.2rem / 1.6 var(--font-story) }
.story mark { padding-inline: 0.15em; border-radius: 0.2em; background: var(--gold); color: var(--night) }

/* On a phone a table's rows are cards, where a cell with this class gets a line to itself. */
td.whole-line { flex-basis: 100%; grid-column: 1 / -1 }

.sentence-field { min-height: 0; font: 1.15rem / 1.5 var(--font-story); resize: none }

.sign-in { width: 100%; max-width: 28rem; margin-inline: auto }
.signed-out { visibility: hidden }
.sign-in-again { width: 26rem; border: 0; background: none; box-shadow: none }
.sign-in-again[open] { display: grid; gap: 1rem }
.sign-in-again > .row { order: -1 }
.sign-in-again::backdrop { background: var(--background) }
fieldset[name=code] { display: contents }
