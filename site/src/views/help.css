.help { width: min(94vw, 38rem); max-width: none }

header { display: flex; align-items: center; justify-content: space-between }
h2 { margin: 0; font-size: 1.5rem; font-weight: 400; color: var(--limestone) }
strong { color: var(--primary-text) }
