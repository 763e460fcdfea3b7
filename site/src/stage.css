/* On a short screen the griddle stays in view while the controls are scrolled to. */
.stove { position: sticky; top: 0.5rem }

/* The card shares the canvas's place. One that's taller pushes the heat's key down, and one that's
   wider lies over the ticket. */
.griddle { display: grid; grid-template: "pan" / minmax(0, 1fr) }
.stove:has(:global(.star-card)) { z-index: 1 }

/* A notice can make the card taller than the window, and then it has to scroll. */
.stove:has(:global(.notices)) { position: relative; top: 0 }

canvas { grid-area: pan; align-self: start; width: 100%; aspect-ratio: 1000 / 640; cursor: crosshair; touch-action: none; user-select: none }

/* The note stays off the griddle, since a cup or a dropper can be anywhere on it. */
.coach {
  width: fit-content;
  margin: 0 auto 0.3rem;
  padding: 0.15rem 0.9rem;
  border-radius: 2rem;
  color: #33261a;
  background: #fbf3e0;
  font-size: 1rem;
  font-weight: 600;
}

@media (orientation: portrait) and (max-width: 60rem), (orientation: landscape) and (max-height: 30rem) {
  .coach { margin-bottom: 0; font-size: min(0.8rem, 3.3vw); white-space: nowrap }
}

@media (orientation: portrait) and (max-width: 60rem) {
  .stove { display: contents }
  canvas { max-width: max(13rem, (100dvh - 14.25rem) * 640 / 1000); aspect-ratio: 640 / 1000; margin-inline: auto }

  /* The note's room is kept once it has gone, so that the buttons don't move from under a finger. */
  .ledge { min-height: 1.5rem }
}
