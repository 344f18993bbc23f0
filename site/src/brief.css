h1 { font-size: 1.6rem; line-height: 1.15; margin: 0; overflow-wrap: anywhere; white-space: pre-wrap }
.pattern p { color: var(--muted-foreground); font-size: 0.875rem; line-height: 1.4; margin: 0.25rem 0 0 }
figure { margin: 0.9rem auto 0; max-width: 32dvh }

.comparison { align-items: start; display: grid; gap: 0.6rem 0.5rem; grid-template-columns: auto 1fr }
h2 { color: var(--muted-foreground); font: 0.8rem / 1.75rem var(--font-sans); letter-spacing: 0; margin: 0 }
ol { display: flex; flex-wrap: wrap; gap: 3px; list-style: none; margin: 0; padding: 0 }

li {
  align-items: center;
  border: 1.5px solid var(--stitch);
  border-radius: 1rem;
  display: flex;
  font-size: 0.85rem;
  font-weight: 700;
  gap: 2px;
  height: 1.75rem;
  justify-content: center;
  margin: 0;
  position: relative;
  width: 2.7rem;
}

li :global(svg) { height: 0.85rem; stroke-width: 2.75; width: 0.85rem }
.right { background: var(--cloth); border-color: var(--cloth); color: var(--dye) }
.stray { border: 1.5px dashed; color: var(--wrong) }
.nothing { border: 0; color: var(--muted-foreground); font-style: italic; font-weight: 400; width: auto }

@media (max-width: 1120px) {
  .pattern { display: grid; grid-template: auto 1fr / 1fr auto }
  .pattern p { grid-column: 1 }
  figure { grid-area: 1 / 2 / 3; margin: 0 0 0 0.75rem; width: 7.5rem }
}

/* Here the list is above the hoop, which mustn't move as wraps come and go. */
@media (max-width: 720px) {
  h1 { font-size: 1.35rem }
  .comparison { row-gap: 0.3rem }
  ol { flex-wrap: nowrap; overflow-x: auto; scrollbar-width: none }
  li { flex: 0 1 2.7rem; gap: 0; min-width: 1.9rem }
  .nothing { flex: none }
}
