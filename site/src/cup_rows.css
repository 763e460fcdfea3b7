.cups { overflow: visible; border: 0; border-radius: 0; background: none; box-shadow: none; --row-background: transparent }
.cups :global(table) { width: 100%; min-width: 0; font-size: 0.85rem; table-layout: auto }

.cups :global(th), .cups :global(td) {
  position: static;
  height: auto;
  padding: 0 0.35rem 0 0;
  border: 0;
  color: inherit;
  background: none;
  box-shadow: none;
  text-align: left;
  white-space: nowrap;
}

.cups :global(thead th) { color: var(--faded); font-size: 0.72rem; font-weight: 400 }
.cups :global(td) { height: 1.8rem }
.cups :global(tr) { background: none }

/* The room for a button is kept, so that the columns hold still when one appears. */
.cups :global(tr > :last-child) { width: 7rem; padding: 0 }

.got { color: #1f6b3a }
.open { color: var(--faded); font-size: 0.72rem }

button, button:hover { width: 100%; min-height: 1.55rem; padding: 0; border: 1px solid #8a7350; border-radius: 0.4rem; color: inherit; background: #fffaf0; font-size: 0.75rem }
button:hover { background: #fff }

@media (pointer: coarse) {
  .cups :global(td) { height: 2.75rem }
  button, button:hover { min-height: 2.4rem }
}
