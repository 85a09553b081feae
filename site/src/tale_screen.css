.tale-header { flex-wrap: nowrap; align-items: start }
.back { width: fit-content; color: var(--muted-foreground); text-decoration: none }
nav + .tale-header { margin-top: -0.75rem }
nav { scroll-margin-top: 8rem }
