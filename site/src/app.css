/* Whatever doesn't fit the window runs over, and the page scrolls to it. */
main {
  --least-scene: 96px;

  display: grid;
  grid-template:
    "title" "briefing" "scene" minmax(var(--least-scene), 1fr) "scales" "controls" / minmax(0, 1fr);
  gap: 0.4rem;
  align-items: start;
  height: 100dvh;
  min-height: 21rem;
  padding: 0.5rem;
  color: var(--cream);
}

header { grid-area: title; z-index: 1; display: flex; gap: 0.5rem; align-items: center; justify-content: space-between }
h1 { margin: 0; font-size: 1.3rem; line-height: 1; text-shadow: 0 2px 8px var(--night) }
h1 span { display: block; color: var(--gold); font-size: 0.6em; font-style: italic }

/* The scenery runs far off every side. Containing it keeps the page from scrolling to that. */
.scene { grid-area: scene; position: relative; height: 100%; margin-inline: -0.5rem; contain: layout }

/* The workshop has a row more than play, and puts its panels in the same areas. */
main.sewing { grid-template-areas: "title" "briefing" "scene" "scales" "packing" "controls" }

@media (orientation: landscape) {
  main {
    grid-template:
      "title scene" "briefing scene" "controls scene" "scales scene" minmax(0, 1fr)
      / 19rem minmax(var(--least-scene), 1fr);
  }

  main.sewing {
    grid-template:
      "title scene" "briefing scene" "scales scene" "packing scene" "controls scene" minmax(0, 1fr)
      / 22rem minmax(var(--least-scene), 1fr);
  }

  .scene { margin: 0 }
}

@media (orientation: landscape) and (min-width: 1100px) {
  main, main.sewing {
    grid-template:
      ". scene ." minmax(0, 1fr)
      "title scene scales" "briefing scene packing" "controls scene packing"
      ". scene packing" minmax(0, 2fr)
      / 19rem minmax(var(--least-scene), 100dvh) 17.5rem;
    gap: 0.7rem;
    justify-content: safe center;
    padding: 0 1.5rem;
  }

  header { flex-direction: column; gap: 1rem; align-items: stretch }
  .sewing header { align-self: end }
  h1 { font-size: 3rem }
}
