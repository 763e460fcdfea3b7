.help { width: 46rem; max-width: calc(100vw - 2rem) }
h2 { font: 700 1.6rem var(--font-heading) }
.halves { display: grid; grid-template-columns: repeat(auto-fit, minmax(16rem, 1fr)); gap: 1rem 2rem; align-items: start }
ul { display: grid; gap: 0.6rem; margin: 0; padding: 0; list-style: none }
b { color: var(--ember) }
