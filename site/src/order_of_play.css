.players { display: grid; gap: 0.75rem; margin: 0; padding: 0; list-style: none }
.player { display: flex; flex: 1; gap: 0.75rem; align-items: center; min-width: 0 }
.player > div { flex: 1; min-width: 0; overflow-wrap: anywhere }
.player-name { font-weight: 600 }
.player-note { display: block; color: var(--muted-foreground) }
.non-writers .players { grid-template-columns: repeat(auto-fill, minmax(min(14rem, 100%), 1fr)) }
.hint { font-size: 0.9rem }
.readers { padding-top: 0.75rem; border-top: 1px solid var(--border) }
.readers > li { display: flex; gap: 0.25rem; align-items: center; min-width: 0 }

.holder {
  display: flex;
  align-items: center;
  margin-inline: -0.5rem;
  padding: 0.5rem;
  border-radius: var(--radius);
  background: color-mix(in oklab, var(--primary) 14%, transparent);
}
