h2 { color: var(--muted-foreground); font: 0.8rem / 1.75rem var(--font-sans); letter-spacing: 0; margin: 0 }
ol { display: flex; flex-wrap: wrap; gap: 3px; list-style: none; margin: 0; padding: 0 }

li {
  align-items: center;
  border: 1.5px solid var(--stitch);
  border-radius: 1rem;
  display: flex;
  font-size: 0.85rem;
  font-weight: 700;
  gap: 2px;
  height: 1.75rem;
  justify-content: center;
  margin: 0;
  position: relative;
  width: 2.7rem;
}

li :global(svg) { height: 0.85rem; stroke-width: 2.75; width: 0.85rem }
.right { background: var(--cloth); border-color: var(--cloth); color: var(--dye) }
.stray { border: 1.5px dashed; color: var(--wrong) }
.nothing { border: 0; color: var(--muted-foreground); font-style: italic; font-weight: 400; width: auto }

.pager { display: none }

/* Here the list is above the hoop, which mustn't move as wraps come and go. */
@media (max-width: 720px) {
  h2 { grid-column: 1; line-height: 1.25rem }
  ol { flex-wrap: nowrap; grid-column: 1 / -1; overflow-x: auto; scrollbar-width: none }
  li { flex: none; gap: 0; width: min(2.7rem, (100% - 7 * 3px) / 8) }

  .pager { align-items: center; display: flex; font-size: 0.8rem; font-weight: 600; height: 1.25rem; justify-self: end }
  .pager button { height: 1.5rem; min-height: 0; padding: 0; width: 2.25rem }
}
