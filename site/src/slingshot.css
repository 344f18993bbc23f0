.ready { cursor: grab }
.ready:active { cursor: grabbing }

.band { fill: none; opacity: 0.3; stroke: #fff; stroke-linecap: round; stroke-width: 70 }
.resting { opacity: 0.5 }
.dot { fill: #fff }
.power { fill: none; stroke: #fff; stroke-linecap: round; stroke-width: 100 }

.mark { fill: none; stroke: var(--dye); stroke-linecap: round; stroke-linejoin: round; stroke-width: 75 }
.mark path { animation: turn 5s linear infinite; opacity: 0.65 }
.mark circle { stroke: #ff6257; stroke-dasharray: 160 240; stroke-width: 100 }

@keyframes turn { to { rotate: 360deg } }

@media (prefers-reduced-motion: reduce) {
  .mark path { animation: none }
}

/* A finished thread glows, and its twist runs from the knot to the puck. */
.finished :global(.yarn) { filter: drop-shadow(0 0 260px var(--dye)); transition: filter 0.8s }

@media (prefers-reduced-motion: no-preference) {
  .finished :global(.twist) { animation: run 3s ease-out; stroke-opacity: 0.85 }
}

@keyframes run { to { stroke-dashoffset: -5600 } }
