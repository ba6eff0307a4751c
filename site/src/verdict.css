.verdict {
  position: absolute;
  inset: 16% 0 auto;
  display: grid;
  gap: 0.6rem;
  width: min(20rem, 92%);
  margin-inline: auto;
  padding: 1.3rem 1rem;
  background: var(--night);
  box-shadow: 0 1rem 3rem rgb(0 0 0 / 0.5);
  text-align: center;
  animation: arrive 0.7s ease-out;
}

h2, p { margin: 0 }
h2 { font: 700 1.9rem/1.1 var(--font-heading) }
.rating { display: flex; justify-content: center; font-size: 3rem }
footer { display: flex; gap: 0.5rem; justify-content: center; margin-top: 0.5rem }
button { min-height: 2.75rem }
button:not(.primary) { border-color: var(--panel-edge); background: rgb(255 255 255 / 0.06) }

/* The card holds back for a moment, so that the player sees what happened first. */
@keyframes arrive {
  from, 55% { opacity: 0; scale: 0.9 }
}
