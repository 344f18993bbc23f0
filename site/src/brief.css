h1 { font-size: 1.6rem; line-height: 1.15; margin: 0; overflow-wrap: anywhere; white-space: pre-wrap }
.pattern p { color: var(--muted-foreground); font-size: 0.875rem; line-height: 1.4; margin: 0.25rem 0 0 }
figure { margin: 0.9rem auto 0; max-width: 32dvh }

.comparison { align-items: start; display: grid; gap: 0.6rem 0.5rem; grid-template-columns: auto 1fr }

@media (max-width: 1120px) {
  .pattern { display: grid; grid-template: auto 1fr / 1fr auto }
  .pattern p { grid-column: 1 }
  figure { grid-area: 1 / 2 / 3; margin: 0 0 0 0.75rem; width: 7.5rem }
}

@media (max-width: 720px) {
  h1 { font-size: 1.35rem }
  .comparison { row-gap: 0 }
}
