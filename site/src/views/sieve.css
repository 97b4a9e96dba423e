/* The margins line the chart up with the inner edges of the slider's thumbs. */
svg { display: block; width: calc(100% - 32px); height: 48px; margin: 4px 16px 0; overflow: visible }

.band { fill: #d9a5521c }
.bar { fill: #7d7468 }
.accepted { fill: var(--primary) }
line { stroke: white; stroke-dasharray: 2 2; vector-effect: non-scaling-stroke }

#own-coverage { padding-left: 7px; border-left: 1px dashed white }

.scale { display: flex; justify-content: space-between; margin-top: 0 }
.scale strong { color: var(--foreground); font-weight: 500 }
#sifted { text-align: center }
