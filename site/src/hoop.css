.hoop {
  aspect-ratio: 1;
  background: radial-gradient(closest-side circle at 50.5% 51.5%, #2a1a0050 92%, transparent);
  position: relative;
  touch-action: none;
  user-select: none;
  -webkit-user-select: none;
}

.frame, .field { height: 100%; inset: 0; position: absolute; width: 100% }
.field { will-change: transform }

.clasp { fill: #c9a245; stroke: #85651c; stroke-width: 35 }
.ring { stroke: #8d6229; stroke-opacity: 0.7; stroke-width: 40 }

/* Each wrap has a ripple, which plays once as the wrap is made. */
.ripple { fill: none; opacity: 0; stroke: var(--dye); stroke-width: 90 }

@media (prefers-reduced-motion: no-preference) {
  .ripple { animation: ripple 0.7s ease-out }
}

@keyframes ripple { from { opacity: 0.9 } to { r: 1900px } }

.puck .shadow { fill: #000; opacity: 0.35 }
.puck .body { stroke: var(--dye); stroke-width: 70 }
.puck .wound { fill: var(--dye); stroke: #6d4716; stroke-width: 35 }
.puck path { stroke: #4a2f0c; stroke-linecap: round; stroke-width: 50 }
