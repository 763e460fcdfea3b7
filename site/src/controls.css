.controls { display: grid; gap: 0.35rem; padding: 0; border: 0 }

.dial { display: grid; grid-template-columns: 3rem 1fr 3rem; gap: 0.5rem; align-items: center; min-height: 2rem }
.dial span { color: var(--muted-foreground) }
.dial input { width: 100%; min-width: 0 }
.dial b { text-align: right; font-variant-numeric: tabular-nums }

.buttons { display: flex; gap: 0.5rem; margin-top: 0.4rem }
.buttons button { min-height: 2.75rem }
.buttons .primary { flex: 1; font-size: 1.1rem; font-weight: 700 }

/* An upright phone has room for one row under the griddle, so Size shares it with the buttons. */
@media (orientation: portrait) and (max-width: 60rem) {
  .controls { grid-template-columns: 1fr 12rem; column-gap: 0.75rem }
  .dial:first-child { grid-template-columns: auto 1fr; gap: 0 }
  .dial:first-child input { grid-area: 2 / 1 / 3 / 3; height: 1.5rem; min-height: 0; margin: 0 }
  .dial:not(:first-child) { grid-column: 1 / -1 }
  .buttons { grid-area: 1 / 2; margin: 0 }
  .buttons button { padding-inline: 0.6rem }
  .buttons .primary { font-size: 1rem }
}
