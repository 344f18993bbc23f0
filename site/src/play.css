.play {
  --hoop-size: max(17rem, 100dvh - 7.5rem);
  align-items: start;
  display: grid;
  gap: 1rem;
  grid-template: "brief stage controls" / 17.5rem minmax(0, var(--hoop-size)) 17.5rem;
  justify-content: center;
  outline: none;
  padding: 0 1.25rem 0.5rem;
}

.brief { grid-area: brief }
.stage { grid-area: stage }
.controls { grid-area: controls }
.panel { display: flex; flex-direction: column; gap: 1rem; margin-top: max(0.5rem, 50dvh - 23rem) }
.caption { font: italic 1.1rem / 1.3 var(--font-heading); margin: 0.25rem 0.75rem 0; min-height: 1lh; text-align: center }

@media (max-width: 1120px) {
  .play { grid-template: "stage brief" auto "stage controls" 1fr / minmax(0, var(--hoop-size)) 21rem }
  .panel { margin-top: 0 }
  .stage { position: sticky; top: 0 }
}

@media (max-width: 1120px) and (orientation: portrait) {
  .play { grid-template: "stage stage" "brief controls" / 1fr 1fr }
  .stage { justify-self: center; position: static; width: min(100%, 62dvh) }
}

@media (max-width: 720px) {
  .play { gap: 0.5rem; grid-template: "brief" "stage" "controls" / minmax(0, 1fr); padding-inline: 0 }
  .stage { justify-self: center; position: static; width: min(100%, 90dvh) }
  .panel { margin-inline: 0.75rem; padding: 1rem }
  .brief { gap: 0 }
  .caption { align-content: center; font-size: 1rem; margin-top: 0; min-height: 2lh }
}
