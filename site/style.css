@import "stet/look";

@palette { color: #f4821e; gray: warm }

:root {
  --font-heading: "Iowan Old Style", "Palatino Linotype", Palatino, Georgia, serif;
  --radius: 10px;
  --ember: #ffab4d;
  --water: #9adcff;
}

body { min-height: 100dvh; background: radial-gradient(120% 90% at 40% 45%, #2a1a12, #120d0b 70%) }

.kitchen {
  display: grid;
  gap: 0.75rem;
  align-content: start;
  max-width: 112rem;
  margin-inline: auto;
  padding: 0.75rem 1.25rem;
  background: none;
}

.kitchen > header { display: flex; gap: 0.25rem; align-items: center }
h1 { margin: 0 auto 0 0; font-size: 1.6rem; white-space: nowrap }
h1 em { color: var(--ember); font-weight: 400 }

/* The griddle is as large as it can be without making the page scroll. */
main {
  display: grid;
  grid-template-columns: minmax(0, max(24rem, (100dvh - 8.5rem) * 1000 / 640)) 19rem;
  gap: 1.25rem;
  justify-content: center;
  align-items: start;
}

aside { display: grid; gap: 1rem }

.tally { display: flex; gap: 0.35rem; align-items: center; margin-right: 0.6rem; color: var(--ember); font-weight: 600; white-space: nowrap }

/* A phone's first screen holds the order, the latest flick, the whole griddle, Size and Reheat. */
@media (orientation: portrait) and (max-width: 60rem), (orientation: landscape) and (max-height: 30rem) {
  .kitchen { gap: 0.25rem; padding: 0.25rem 0.6rem 1rem }
}

/* Upright, the griddle stands on end, between the ticket and the controls. */
@media (orientation: portrait) and (max-width: 60rem) {
  main { grid-template-columns: minmax(0, 36rem); gap: 0.25rem }
  aside { display: contents }
}

@media (orientation: landscape) and (max-height: 30rem) {
  main { grid-template-columns: minmax(0, calc((100dvh - 5.25rem) * 1000 / 640)) min(21rem, 40vw); gap: 0.75rem }
  aside { gap: 0.4rem }
}

@media (max-width: 32rem) {
  h1 { font-size: 1.15rem; line-height: 1.1; white-space: normal }
  .tally { display: none }
}
