.board { width: 58rem; max-width: calc(100vw - 1.5rem) }
header { display: flex; gap: 0.5rem; align-items: center }
h2 { margin: 0 auto 0 0; font: 700 1.6rem var(--font-heading) }
h3 { grid-column: 1 / -1; margin: 0.6rem 0.45rem 0; font: 700 1.3rem var(--font-heading) }

.dishes { display: grid; grid-template-columns: repeat(auto-fill, minmax(min(11.5rem, 42%), 1fr)); gap: 0.5rem }

.dish { display: flex; flex-wrap: wrap; gap: 0.15rem; justify-content: space-between; align-items: center; padding: 0.45rem; border-radius: 0.8rem }
.dish:hover, .current { background: #ffffff14 }
.dish canvas { width: 100% }
.name { font-weight: 600 }

@media (max-width: 32rem) {
  .dish { display: grid; justify-content: stretch; justify-items: center }
}
