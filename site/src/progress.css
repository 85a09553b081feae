h2 { font-size: 1.8rem }
.outlook { font-size: 1.1rem }
.rattle { display: flex; flex-wrap: wrap; gap: 0.5rem }
.rattle span { display: grid }
.rattle :global(svg) { width: 2.6rem; height: 2.6rem; fill: currentColor }

@media (prefers-reduced-motion: no-preference) {
  .rattle span { animation: rattle 3s ease-in-out infinite }
}

@keyframes rattle {
  0%, 24%, 100% { transform: none }
  6%, 18% { transform: rotate(-12deg) }
  12% { transform: rotate(12deg) }
}
