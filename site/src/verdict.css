/* The card lies over the briefing, so it's clear of the bag, and the bag needn't move for it. */
.verdict {
  grid-area: briefing;
  align-self: stretch;
  display: flex;
  flex-wrap: wrap;
  gap: 0.2rem 0.5rem;
  place-content: center;
  align-items: center;
  padding: 0.3rem 0.5rem;
  border-color: var(--gold);
  background: var(--night);
  text-align: center;
  animation: arrive 0.7s ease-out;
}

h2, p { margin: 0 }
h2 { font: 700 1.25rem/1.1 var(--font-heading) }
p { width: 100%; font-size: 0.85rem; line-height: 1.35 }
.rating { display: flex; justify-content: center; font-size: 1.4rem }
footer { display: flex; gap: 0.5rem; justify-content: center; width: 100% }
button { min-height: 2.75rem }
button:not(.primary) { border-color: var(--panel-edge); background: rgb(255 255 255 / 0.06) }

@media (orientation: landscape) and (min-height: 560px) {
  .verdict { gap: 0.6rem; padding: 1.1rem 0.8rem }
  h2 { width: 100%; font-size: 1.9rem }
  p { font-size: 1rem }
  .rating { font-size: 3rem }
  footer { margin-top: 0.5rem }
}

/* The card holds back for a moment, so that the player sees what happened first. */
@keyframes arrive {
  from, 55% { opacity: 0; scale: 0.9 }
}
