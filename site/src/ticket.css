.ticket, .stub {
  --faded: #6d5a44;
  display: grid;
  gap: 0.5rem;
  padding: 1rem 1.1rem 1.3rem;
  border-radius: 4px 4px 0 0;
  color: #33261a;
  background: linear-gradient(#fbf3e0, #efe1c3);
  /* The bottom edge is torn off the pad. */
  mask: conic-gradient(from -45deg at bottom, #0000, #000 1deg 89deg, #0000 90deg) 50% / 14px 100%;
}

h2 { margin: 0; font: 700 1.7rem/1.1 var(--font-heading) }
p { margin: 0 }
.tip { color: var(--faded) }
.ranges { display: none; gap: 0 0.9em; white-space: nowrap }
.order, .rows, .attempts { padding-top: 0.6rem; border-top: 1px dashed #b9a583 }

.gauge { position: relative; height: 0.7rem; margin: 1.7rem 0.6rem 0.2rem; border-radius: 1rem; background: #d9c8a4 }
.wanted { position: absolute; height: 100%; background: #3f9a5c }
.wanted b { position: absolute; top: 100%; left: 50%; translate: -50%; font-size: 0.75rem; line-height: 1.4 }
.lettered { margin-bottom: 0.8rem }

/* One cup's range may begin where another's ends. */
.lettered .wanted { margin-inline: 1.5px; border-radius: 3px }

.marker {
  position: absolute;
  bottom: 100%;
  display: grid;
  place-items: center;
  width: 1.6rem;
  height: 1.6rem;
  translate: -50% -2px;
  border: 2px solid #1e6a99;
  border-radius: 50%;
  color: #0b2f4a;
  background: var(--water);
  font-size: 0.75rem;
  font-weight: 700;
}

.marker::after { content: ""; position: absolute; top: 100%; width: 2px; height: 0.95rem; background: #1e6a99 }

ol { margin: 0; padding-left: 0; list-style: none }
.attempts { min-height: 4.9rem; font-size: 0.9rem }
li { margin: 0; color: var(--faded) }
.attempts li:last-child:not(.unplayed) { color: inherit; font-weight: 600 }

.heading { display: flex; justify-content: space-between; align-items: center; font-size: 1.1rem }
.heading > span:first-child { color: var(--faded); font-size: 0.75rem; letter-spacing: 0.08em; text-transform: uppercase }

.stub { display: none; padding: 0.6rem 0.8rem 1rem; font-size: 0.82rem }

/* On a phone the ticket shrinks to a strip, and the rest of it goes on a stub below the controls. */
@media (orientation: portrait) and (max-width: 60rem), (orientation: landscape) and (max-height: 30rem) {
  .ticket { order: -1; grid-template-columns: auto 1fr; gap: 0 0.6rem; padding: 0.4rem 0.8rem 0.75rem; font-size: 0.82rem }
  .ticket > * { grid-column: 1 / -1 }
  .ticket > h2 { grid-area: 1 / 1; font-size: 1.05rem }
  .ticket > .heading { grid-area: 1 / 2; justify-content: end; gap: 0.5rem; font-size: 0.9rem }
  .heading > span:first-child { font-size: 0.65rem; letter-spacing: 0 }
  .order, .attempts { min-height: 0; padding: 0; border: 0; font-size: inherit }
  .ticket .tip, .rows, .ticket .gauge, .attempts li:not(:last-child) { display: none }
  .ranges { display: flex; flex-wrap: wrap }
  .stub { display: grid }
}
