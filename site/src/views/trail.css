svg { position: absolute; inset: 0; width: 100%; height: 100%; pointer-events: none }
.fading { opacity: 0; transition: opacity 2.5s }

circle { fill: var(--ink) }
.point { stroke: white; stroke-width: 4; transition: cx 0.2s, cy 0.2s }

p {
  position: absolute;
  bottom: 10px;
  left: 50%;
  translate: -50%;
  margin: 0;
  padding: 3px 14px;
  border-radius: 99px;
  background: #241d15e6;
  font-variant-numeric: tabular-nums;
  white-space: nowrap;
  pointer-events: none;
}
