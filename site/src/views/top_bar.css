header { display: flex; flex-wrap: wrap; align-items: center; justify-content: space-between; gap: 8px 24px }

hgroup { display: flex; flex-flow: row wrap; align-items: baseline; gap: 0 16px }
h1 { margin: 0; font-size: 1.75rem; font-weight: 400; color: var(--limestone) }
p { margin: 0; color: var(--muted-foreground) }

.buttons { display: flex; flex-wrap: wrap; gap: 6px }

@media (max-width: 1200px) {
  hgroup { flex-direction: column }
}

@media (max-width: 640px) {
  .buttons { flex: 1; gap: 0 }
  .primary { margin-left: auto }
}
