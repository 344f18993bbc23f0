.maker {
  --hoop-size: max(17rem, 100dvh - 7.5rem);
  align-items: start;
  display: grid;
  gap: 1rem;
  grid-template: "pieces stage details" / 17.5rem minmax(0, var(--hoop-size)) 17.5rem;
  justify-content: center;
  outline: none;
  padding: 0 1.25rem 0.5rem;
}

.pieces { grid-area: pieces }
.stage { grid-area: stage }
.details { grid-area: details }
.panel { display: flex; flex-direction: column; gap: 0.75rem; margin-top: max(0.5rem, 50dvh - 23rem) }

.caption { font: italic 1.1rem / 1.3 var(--font-heading); margin: 0.25rem 0.75rem 0; text-align: center }
h1 { font-size: 1.6rem; line-height: 1.15; margin: 0 }
.pair { display: grid; gap: 0.75rem 0.5rem; grid-template-columns: repeat(2, minmax(0, 1fr)) }
.pair input { min-width: 0; width: 100% }
.pair button { padding-inline: 0.5rem; white-space: nowrap }

.problems { color: var(--wrong); display: grid; font-size: 0.875rem; gap: 0.4rem; line-height: 1.35 }
.problems p { margin: 0 }

fieldset { border: 0; display: flex; flex-direction: row; gap: 0.75rem; margin: 0; padding: 0 }
.swatch { appearance: none; background: var(--dye); border: 1px solid var(--ink); border-radius: 50%; height: 2.2rem; margin: 0; width: 2.2rem }
.swatch:checked { border: 3px solid var(--foreground); box-shadow: inset 0 0 0 3px var(--paper) }

@media (max-width: 1120px) {
  .maker { grid-template: "stage pieces" auto "stage details" 1fr / minmax(0, var(--hoop-size)) 21rem }
  .panel { margin-top: 0 }
  .stage { position: sticky; top: 0 }
}

@media (max-width: 1120px) and (orientation: portrait) {
  .maker { grid-template: "stage stage" "pieces details" / 1fr 1fr }
  .stage { justify-self: center; position: static; width: min(100%, 62dvh) }
}

/* The hoop comes first, so that it doesn't move under a finger as problems come and go. */
@media (max-width: 720px) {
  .maker { gap: 0.5rem; grid-template: "stage" "pieces" "details" / minmax(0, 1fr); padding-inline: 0 }
  .stage { justify-self: center; position: static; width: min(100%, 90dvh) }
  .panel { margin-inline: 0.75rem; padding: 1rem }
  .caption { font-size: 1rem }
  h1 { font-size: 1.35rem }
}
