.picker { --gap: 0.4rem; margin-bottom: 0.75rem }
.picker button { border-radius: 1rem; background: rgb(255 255 255 / 0.1); color: inherit }
.picker [aria-pressed=true] { background: var(--ivory); color: var(--night) }

.finding { display: grid; gap: 0.6rem }
.finding > * { margin: 0 }
.finding h3 { font-family: inherit }
.key { display: flex; gap: 0.7rem; font-size: 0.95rem }
.swatch { flex: none; width: 1.3rem; height: 1.3rem; border: 3px solid var(--night); border-radius: 50% }
.held { background: var(--gold) }
.strayed { background: var(--wanderer) }
.plain { background: var(--ivory) }

.join { color: var(--muted-foreground) }
.join::after { content: ""; flex: 1; border-top: 2px solid var(--gold) }
