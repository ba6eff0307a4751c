h2, p { margin: 0 }

.label { grid-area: briefing; display: grid; grid-template-columns: minmax(0, 1fr) auto; gap: 0.3rem 0.5rem; align-items: center; padding: 0.4rem }
.label h2 { display: none; grid-column: 1 / -1; color: var(--mist); font: 700 0.7rem/1.5 var(--font-sans); letter-spacing: 0.08em; text-transform: uppercase }
input, textarea { width: 100%; border-color: var(--panel-edge); background: rgb(255 255 255 / 0.06); color: var(--cream) }
input { font: 700 1.1rem/1.2 var(--font-heading) }
textarea { grid-column: 1 / -1; height: 2.7rem; min-height: 0; padding-block: 0.1rem; line-height: 1.2; field-sizing: fixed; resize: none }
#standing { padding-inline: 0.3rem; color: var(--gold); font-weight: 700 }
#standing.draft { color: var(--mist) }

.scene { grid-area: scene; position: relative; height: 100%; contain: layout }

.refusal {
  position: absolute;
  inset: 0 0 auto;
  width: fit-content;
  margin-inline: auto;
  padding: 0.3rem 0.8rem;
  border: 1px solid var(--alarm);
  border-radius: var(--radius);
  background: var(--night);
  color: var(--alarm);
  font-size: 0.9rem;
  font-weight: 700;
  line-height: 1.25;
  text-align: center;
  pointer-events: none;
}

/* Its height is fixed, so that the bag doesn't move under a finger that has just chosen something. */
.details { grid-area: packing; display: grid; gap: 0.25rem; align-content: center; height: 6.4rem; padding: 0.3rem 0.6rem }

.controls { grid-area: controls; z-index: 1; display: flex; flex-wrap: wrap; gap: 0.4rem }
/* Five buttons only fit a phone with their words under their pictures. */
.controls :global(button) { flex: 1; flex-direction: column; gap: 0.1rem; min-height: 2.75rem; padding: 0 0.4rem; line-height: 1.1 }
.controls button.redo { flex: 0 0 2.75rem }
button:not(.primary) { border: 1px solid var(--panel-edge); background: var(--panel); color: var(--cream) }
button:hover:enabled { border-color: var(--gold) }
button:disabled { color: rgb(185 196 226 / 0.45); opacity: 1 }

@media (orientation: landscape) and (min-height: 560px) {
  .label { gap: 0.5rem; padding: 0.8rem }
  .label h2 { display: block }
  textarea { height: 6rem; padding-block: 0.4rem; line-height: 1.4 }
  .refusal { top: 0.8rem }
}

@media (orientation: landscape) and (min-width: 1100px) {
  .details { gap: 0.7rem; height: auto; padding: 0.9rem }
}
