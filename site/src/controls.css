.controls { display: grid; gap: 0.35rem; padding: 0; border: 0 }

.dial { display: grid; grid-template-columns: 3rem 1fr 3rem; gap: 0.5rem; align-items: center; min-height: 2rem }
.dial span { color: var(--muted-foreground) }
.dial input { width: 100%; min-width: 0 }
.dial b { text-align: right; font-variant-numeric: tabular-nums }

.buttons { display: flex; gap: 0.5rem; margin-top: 0.4rem }
.buttons button { min-height: 2.75rem }
.buttons .primary { flex: 1; font-size: 1.1rem; font-weight: 700 }
