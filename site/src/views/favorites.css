section .chips { grid-template-columns: repeat(4, minmax(0, 1fr)) }

.heart[aria-pressed="true"] :global(svg) { color: #e8705a; fill: currentColor }
