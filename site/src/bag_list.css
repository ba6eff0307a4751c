.total, small { color: var(--mist) }
.top { display: flex; flex-wrap: wrap; gap: 0.5rem; align-items: center; justify-content: space-between }
.top button { min-height: 2.75rem }
h3 { margin: 1.2rem 0 0.6rem; font: 700 1.25rem/1.1 var(--font-heading) }

.bags { display: grid; grid-template-columns: repeat(auto-fill, minmax(8.5rem, 1fr)); gap: 0.5rem; outline: none }

.entry {
  position: relative;
  display: grid;
  grid-template: 1fr auto / minmax(0, 1fr);
  border: 1px solid var(--panel-edge);
  border-radius: var(--radius);
  background: rgb(255 255 255 / 0.04);
}

.entry:has([aria-current="true"]) { border-color: var(--gold) }

.choice {
  display: grid;
  gap: 0.25rem;
  align-content: start;
  justify-items: center;
  height: auto;
  padding: 0.7rem 0.2rem 0.4rem;
  border: 0;
  background: none;
  white-space: normal;
  overflow-wrap: anywhere;
}

.choice:hover { background: rgb(255 255 255 / 0.1) }
.thumbnail { width: 4rem; height: 4rem; fill: none; stroke-width: 20; stroke-linecap: round }
.badge { position: absolute; inset: 0.3rem auto auto 0.3rem; background: var(--night); color: var(--mist); font-size: 0.65rem; pointer-events: none }

.tools { display: flex; border-top: 1px solid var(--panel-edge) }
.tools button { flex: 1; min-width: 0; min-height: 2.5rem; padding: 0; color: var(--mist); font-size: 0.8rem }
.own .word { display: none }
