.frame { width: min(46rem, 100% - 1rem); max-width: none; background: var(--night); color: var(--cream) }
header { display: flex; align-items: center; justify-content: space-between }
h2 { margin: 0; font: 700 1.7rem/1.1 var(--font-heading) }
li + li { margin-top: 0.3rem }
