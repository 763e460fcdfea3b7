.stars { display: inline-flex; gap: 0.1em; color: #8c7b68 }
.stars span { display: flex }
.stars :global(svg) { width: 1em; height: 1em }
.earned { color: #e8960c }
.earned :global(svg) { fill: #ffc040 }
