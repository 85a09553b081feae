.limits { --gap: 0.4rem }
.limits [aria-pressed=true] { background: var(--primary); color: var(--primary-foreground) }

.time-left {
  margin: 0;
  color: var(--primary);
  font-size: 1rem;
  font-variant-numeric: tabular-nums;
  font-weight: 600;
}

.missed { max-width: none }
