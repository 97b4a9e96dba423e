svg { position: absolute; inset: 0; width: 100%; height: 100%; touch-action: none; user-select: none }

polygon, line, .mark { vector-effect: non-scaling-stroke; stroke-linejoin: round }

.whole { fill: none; stroke: #6b563566; stroke-dasharray: 3 5 }
.caption { fill: #6b5635; font: italic 21px var(--font-heading) }

.frame, .tag { cursor: move }
.margin { fill: transparent; stroke: transparent; stroke-width: 14 }

.outline { fill: var(--ink); fill-opacity: 0; stroke: var(--ink); stroke-opacity: 0.6; transition: fill-opacity 0.15s }
.frame:hover .outline, .selected .outline { fill-opacity: 0.09; stroke-opacity: 1 }
.selected .outline, line { stroke: var(--ink); stroke-width: 2 }

.tag circle, .root { fill: var(--ink) }
.root, line { pointer-events: none }
.tag text { fill: white; font-size: 18px; font-weight: 700; text-anchor: middle; dominant-baseline: central }

.handle { cursor: grab }
.dragging, .dragging .handle { cursor: grabbing }
.reach { fill: transparent }
.mark { fill: #fffaf0; stroke: var(--ink); stroke-width: 2 }
.handle:hover .mark { fill: var(--ink) }

@media (max-width: 640px) {
  .tag > *, .mark { scale: 1.55 }
  .reach { scale: 1.7 }
}
