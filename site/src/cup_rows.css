/* This leaves room between the rows and the ring that shows their focus. */
.cups { margin-inline: -10px; padding-inline: 10px }

table { width: 100%; font-size: 0.85rem }
th, td { padding: 0 0.35rem 0 0; border: 0; text-align: left; white-space: nowrap }
th { color: var(--faded); font-size: 0.72rem; font-weight: 400 }
td { height: 1.8rem }

/* The room for a button is kept, so that the columns hold still when one appears. */
tr > :last-child { width: 7rem; padding: 0 }

.got { color: #1f6b3a }
.open { color: var(--faded); font-size: 0.72rem }

button, button:hover { width: 100%; min-height: 1.55rem; padding: 0; border: 1px solid #8a7350; border-radius: 0.4rem; color: inherit; background: #fffaf0; font-size: 0.75rem }
button:hover { background: #fff }

@media (pointer: coarse) {
  td { height: 2.75rem }
  button, button:hover { min-height: 2.4rem }
}
