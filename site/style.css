@import "stet/look";

@palette { color: #d9a552; gray: warm }

:root {
  --font-heading: "Iowan Old Style", "Palatino Linotype", Palatino, Georgia, "Liberation Serif", serif;
  --font-size: 14px;
  --limestone: #e8dabb;
}

body { background: radial-gradient(ellipse at 48% 40%, #2c2620, #141210 75%) fixed }

.page { max-width: 112rem; margin-inline: auto; padding: 14px 24px 16px; background: none }

main {
  display: grid;
  grid-template: "left center right" / minmax(16rem, 1fr) minmax(0, max(24rem, 100dvh - 9.5rem)) minmax(19.5rem, 1.4fr);
  align-items: start;
  gap: 24px;
  margin-top: 14px;
}

/* The stone stays in view while the favorites beside it scroll. */
.center { grid-area: center; position: sticky; top: 14px }
.left { grid-area: left }
.right { grid-area: right }
.left, .right { display: grid; gap: 18px; min-width: 0 }

@media (max-width: 1060px) {
  main { grid-template: "center center" "left right" / 1fr 1fr }
  .center { position: static }
}

@media (max-width: 640px) {
  .page { padding-inline: 12px }
  main { grid-template: "center" / minmax(0, 1fr) }

  /* The mutations stay next to the stone, and the favorites go last since they can run long. */
  .left, .right { display: contents }
  .left > * { order: 1 }
  .right > :last-child { order: 2 }
}

main h2 { margin: 0 0 6px; font-size: 1.2rem; font-weight: 400; color: var(--limestone) }

/* A tile is a button that shows a chip of stone, with a caption. */
.chips { display: grid; grid-template-columns: repeat(3, minmax(0, 1fr)); gap: 8px }

.tile { position: relative; display: block; width: 100%; padding: 0; transition: translate 0.15s, opacity 0.2s }
.tile:hover:enabled { translate: 0 -3px }

.tile span {
  position: absolute;
  inset: auto auto 3px 3px;
  padding: 0 5px;
  border-radius: 4px;
  background: #f3ead4d9;
  color: #3d2f1c;
  font-size: 0.72rem;
  line-height: 1.4;
}

.starters .tile span { position: static; display: block; margin-top: 4px; background: none; color: var(--muted-foreground); text-align: center }

.stone-chip {
  display: block;
  width: 100%;
  aspect-ratio: 1;
  border-radius: 5px 9px 4px 7px;
  background: var(--limestone);
  box-shadow: 0 2px 0 #85744f, 0 6px 10px #0007;
}

/* Each frame has its own ink, on the stone and in the panel. */
.ink-1 { --ink: #2f6fc0 }
.ink-2 { --ink: #c8402b }
.ink-3 { --ink: #12806f }
.ink-4 { --ink: #8a4fc2 }
.ink-5 { --ink: #a86400 }
.ink-6 { --ink: #c0337f }
.ink-7 { --ink: #56801a }
.ink-8 { --ink: #5b6b80 }

.hint { margin: 6px 0 0; font-size: 0.8rem; line-height: 1.4; color: var(--muted-foreground) }

main section > header { display: flex; flex-wrap: wrap; align-items: baseline; justify-content: space-between; gap: 0 8px }

/* On a phone, a button with an icon keeps its words only for screen readers. */
@media (max-width: 640px) {
  .wording { position: absolute; width: 1px; height: 1px; overflow: hidden; clip-path: inset(50%) }
}
