/* On a short screen the griddle stays in view while the controls are scrolled to. */
.stove { position: sticky; top: 0.5rem }
.griddle { position: relative }

canvas { display: block; width: 100%; aspect-ratio: 1000 / 640; cursor: crosshair; touch-action: none; user-select: none }

.coach {
  position: absolute;
  top: 7%;
  left: 6%;
  max-width: 88%;
  margin: 0;
  padding: 0.55rem 1.1rem;
  border-radius: 2rem;
  color: #33261a;
  background: #fbf3e0;
  font-size: 1.05rem;
  font-weight: 600;
  pointer-events: none;
}

@media (orientation: portrait) and (max-width: 60rem) {
  .stove { display: contents }
  canvas { max-width: max(13rem, (100dvh - 12.25rem) * 640 / 1000); aspect-ratio: 640 / 1000; margin-inline: auto }
  .coach { top: auto; bottom: 0.5rem; left: 50%; width: max-content; max-width: none; padding: 0.3rem 0.8rem; translate: -50%; font-size: 0.8rem }
}
