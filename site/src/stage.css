.stove { position: relative }

canvas { display: block; width: 100%; aspect-ratio: 1000 / 640; cursor: crosshair; touch-action: none; user-select: none }

.coach {
  position: absolute;
  top: 7%;
  left: 6%;
  max-width: 88%;
  margin: 0;
  padding: 0.55rem 1.1rem;
  border-radius: 2rem;
  color: #33261a;
  background: #fbf3e0;
  font-size: 1.05rem;
  font-weight: 600;
  pointer-events: none;
}
