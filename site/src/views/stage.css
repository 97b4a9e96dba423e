.stage {
  position: relative;
  width: 100%;
  aspect-ratio: 1;
  overflow: hidden;
  border-radius: 10px 16px 8px 14px;
  background: var(--limestone);
  box-shadow: 0 3px 0 #a8946c, 0 7px 0 #776747, 0 22px 44px #000a;
}

canvas {
  position: absolute;
  inset: 0;
  width: 100%;
  height: 100%;
}

.bench { width: 100%; max-width: max(24rem, 100dvh - 9.5rem); margin-inline: auto }

.tools { display: flex; flex-wrap: wrap; align-items: center; gap: 4px; margin-top: 20px }
