.chef { display: grid; gap: 0.4rem }
p { margin: 0; color: #a6f5c8; font: italic 1rem/1.35 var(--font-heading); text-align: center }
