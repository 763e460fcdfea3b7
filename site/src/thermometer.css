.thermometer { display: flex; flex-wrap: wrap; gap: 0.4rem 1.25rem; align-items: center; padding: 0.4rem 4% 0 }

.scale { position: relative; display: flex; flex: 1 1 16rem; height: 1.4rem; outline: 1px solid #ffffff30 }
.scale i { flex: 1 }
.scale span { position: absolute; padding-left: 0.6rem; color: #fff; font-size: 0.8rem; line-height: 1.4rem; white-space: nowrap }
.needle { position: absolute; top: -7px; translate: -50%; border: 6px solid transparent; border-top: 9px solid #fff }

.reading { width: 17.5rem; margin: 0; color: var(--muted-foreground); font-variant-numeric: tabular-nums }
.reading b { color: var(--foreground) }

@media (orientation: portrait) and (max-width: 60rem) {
  .thermometer { order: 1; justify-content: center; gap: 0.2rem; font-size: 0.82rem; text-align: center }
  .scale { flex-basis: 100% }
}
