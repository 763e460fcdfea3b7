.help { width: 46rem; max-width: calc(100vw - 2rem) }
header { display: flex; flex-wrap: wrap; gap: 0.5rem; align-items: center }
h2 { margin: 0 auto 0 0; font: 700 1.6rem var(--font-heading) }
.halves { display: grid; grid-template-columns: repeat(auto-fit, minmax(16rem, 1fr)); gap: 1rem 2rem; align-items: start }
ul { display: grid; gap: 0.6rem; margin: 0; padding: 0; list-style: none }
b { color: var(--ember) }
