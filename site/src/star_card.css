.star-card {
  grid-area: pan;
  place-self: safe center;
  display: grid;
  gap: 0.75rem;
  justify-items: center;
  width: max-content;
  max-width: calc(100vw - 1.5rem);
  margin-block: 0.25rem;
  padding: 1.4rem min(2rem, 7vw);
  border: 1px solid #ffffff26;
  border-radius: 1.1rem;
  background: #1a1310;
  box-shadow: 0 1rem 3rem #000a;
  animation: rise 350ms ease-out;
}

@keyframes rise { from { opacity: 0; scale: 0.85 } }
@media (prefers-reduced-motion) { .star-card { animation: none } }

.award { display: flex; font-size: 2.6rem }
h2 { margin: 0; font: 700 1.8rem var(--font-heading) }
ul { display: grid; gap: 0.25rem; margin: 0 0 0.3rem; padding: 0; list-style: none }
li { display: flex; gap: 0.5rem; align-items: center; margin: 0; color: var(--muted-foreground) }
.met { color: #a9e6b5 }
.notices { contain: inline-size; width: 100% }

@media (max-height: 21rem) {
  .star-card { gap: 0.3rem; padding: 0.6rem 1rem }
  .award { font-size: 1.6rem }
  h2 { font-size: 1.3rem }
  ul { gap: 0 }
}
