h2, p, dl, dd, ul { margin: 0; padding: 0 }

dt, h2 small, .scales small {
  color: var(--mist);
  font: 700 0.7rem/1.5 var(--font-sans);
  letter-spacing: 0.08em;
  text-transform: uppercase;
}

.briefing { grid-area: briefing; display: grid; grid-template-columns: 1fr auto; gap: 0.3rem 0.5rem }
h2 { font-size: 1.1rem; line-height: 1.2 }
h2, .tip { overflow-wrap: anywhere }
small { display: block }
.tip { grid-area: 2 / 1 / 3 / -1; min-height: 3lh; font-size: 0.85rem; line-height: 1.35 }
dl { display: flex; gap: 0.8rem; text-align: center }
dd { font-size: 1.1rem; font-weight: 700; line-height: 1.2; font-variant-numeric: tabular-nums }

.scales {
  grid-area: scales;
  display: grid;
  grid-template-columns: 1fr 4rem 1fr;
  align-items: center;
  padding-block: 0.3rem;
  font-weight: 700;
  font-variant-numeric: tabular-nums;
  line-height: 1.2;
  text-align: center;
}

.heavier { color: var(--gold) }
.fulcrum { fill: var(--mist) }
.beam { stroke: var(--gold); stroke-width: 5; stroke-linecap: round }

.packing { grid-area: packing; display: none }
li { display: grid; grid-template-columns: 3rem 1fr; gap: 0.6rem; align-items: center; margin: 0.2rem 0; font-weight: 700 }
li small { color: var(--mist); font-size: 0.78rem; font-weight: 400 }
li .noisy { color: var(--alarm) }

@media (orientation: landscape) and (min-height: 560px) {
  .briefing { grid-template-columns: 1fr; gap: 0.7rem; padding: 1.1rem }
  h2 { font-size: 1.45rem }
  .tip { min-height: 5lh; font-size: 0.95rem; line-height: 1.45 }
  dl { justify-content: space-around; padding-top: 0.7rem; border-top: 1px solid var(--panel-edge) }
  dd { font-size: 1.7rem }
  .scales { padding-block: 0.8rem }
}

@media (orientation: landscape) and (min-width: 1100px) {
  .scales { align-self: end }
  .packing { display: block }
}
