.frame { width: min(46rem, 100% - 1rem); max-width: none; background: var(--night); color: var(--cream) }
header { display: flex; align-items: center; justify-content: space-between }
h2 { margin: 0; font: 700 1.7rem/1.1 var(--font-heading) }
.total, small { color: var(--mist) }
li + li { margin-top: 0.3rem }

.bags { display: grid; grid-template-columns: repeat(auto-fill, minmax(8.5rem, 1fr)); gap: 0.5rem }

.choice {
  display: grid;
  gap: 0.25rem;
  justify-items: center;
  height: auto;
  padding: 0.7rem 0.2rem;
  border-color: var(--panel-edge);
  background: rgb(255 255 255 / 0.04);
}

.choice:hover { background: rgb(255 255 255 / 0.1) }
.choice[aria-current="true"] { border-color: var(--gold) }
.thumbnail { width: 4rem; height: 4rem; fill: none; stroke-width: 20; stroke-linecap: round }
