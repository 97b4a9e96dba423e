.minerals { display: flex; gap: 10px; margin-right: auto; padding-inline: 4px }

button { width: 24px; height: 24px; min-height: 0; border: 1px solid #fff4; border-radius: 50% }
button[aria-pressed="true"] { box-shadow: 0 0 0 2px var(--background), 0 0 0 4px var(--limestone) }
