.stars { color: var(--stitch); display: flex; gap: 0.1em; justify-content: center }
.stars :global(svg) { display: block; height: 1.1em; width: 1.1em }
.earned { color: #c48a12 }
.earned :global(svg) { fill: #f7c552 }

.result { display: grid; gap: 0.6rem; text-align: center }
.result h2 { color: var(--ink); font: 600 1.45rem / 1.1 var(--font-heading); margin: 0 }
.result p { color: var(--muted-foreground); margin: 0 0 0.25rem }
.result div { display: grid; gap: 0.5rem; grid-template-columns: 1fr 1fr }
.result .stars { font-size: 2.2rem }

@media (prefers-reduced-motion: no-preference) {
  .result .earned { animation: pop 0.45s cubic-bezier(0.3, 1.7, 0.6, 1) backwards }
  .result .earned:nth-child(2) { animation-delay: 0.15s }
  .result .earned:nth-child(3) { animation-delay: 0.3s }
}

@keyframes pop { from { rotate: -60deg; scale: 0 } }
