.hero { display: flex; gap: clamp(0.75rem, 3vw, 2rem); align-items: center }
.hero h1 { font-size: clamp(1.5rem, 3.4vw, 2.4rem); line-height: 1.1 }
.hero ol { display: grid; gap: 0.6rem; margin: 0; padding-inline-start: 1.3rem }
.hero li::marker { color: var(--gold) }
.hero .button { background: var(--ivory); color: var(--night) }

.mascot { --unit: 0.9px; display: grid; flex: none; gap: 0.4rem; width: calc(var(--unit) * 200) }
.mascot > div { display: flex; flex-direction: column }
.mascot > :nth-child(1) { rotate: -9deg }
.mascot > :nth-child(4) { color: var(--wanderer); rotate: 8deg; translate: 6% }

@media (width < 40rem) {
  .mascot { --unit: 0.42px }
  .hero ol { font-size: 1rem; line-height: 1.4 }
}
