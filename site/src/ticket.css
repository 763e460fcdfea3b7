.ticket {
  --faded: #6d5a44;
  display: grid;
  gap: 0.5rem;
  padding: 1rem 1.1rem 1.3rem;
  border-radius: 4px 4px 0 0;
  color: #33261a;
  background: linear-gradient(#fbf3e0, #efe1c3);
  /* The bottom edge is torn off the pad. */
  mask: conic-gradient(from -45deg at bottom, #0000, #000 1deg 89deg, #0000 90deg) 50% / 14px 100%;
}

h2 { margin: 0; font: 700 1.7rem/1.1 var(--font-heading) }
p { margin: 0 }
.tip { color: var(--faded) }
.order, .attempts { padding-top: 0.6rem; border-top: 1px dashed #b9a583 }

.gauge { position: relative; height: 0.8rem; margin: 0.45rem 0.6rem 0.6rem; border-radius: 1rem; background: #d9c8a4 }
.wanted { position: absolute; height: 100%; background: #3f9a5c }

.marker {
  position: absolute;
  top: 50%;
  display: grid;
  place-items: center;
  width: 1.6rem;
  height: 1.6rem;
  translate: -50% -50%;
  border: 2px solid #1e6a99;
  border-radius: 50%;
  color: #0b2f4a;
  background: var(--water);
  font-size: 0.75rem;
  font-weight: 700;
}

.attempts { min-height: 4.9rem; margin: 0; padding-left: 0; list-style: none; font-size: 0.9rem }
.attempts li { margin: 0; color: var(--faded) }
.attempts li:last-child:not(.unplayed) { color: inherit; font-weight: 600 }

.heading { display: flex; justify-content: space-between; align-items: center; font-size: 1.1rem }
.heading > span:first-child { color: var(--faded); font-size: 0.75rem; letter-spacing: 0.08em; text-transform: uppercase }
