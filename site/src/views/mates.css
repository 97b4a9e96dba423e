.chooser { width: min(94vw, 44rem); max-width: none; overscroll-behavior: contain }
.chooser .chips { grid-template-columns: repeat(auto-fill, minmax(min(5.5rem, 30%), 1fr)); align-items: start }

header { display: flex; align-items: center; justify-content: space-between }
.chooser h2 { margin: 0; font-size: 1.5rem }
h3 { margin: 14px 0 8px; font-size: 1.1rem; font-weight: 400; color: var(--limestone) }

small { display: block; margin-top: 4px; font-size: 0.72rem; line-height: 1.3; text-align: center; color: var(--muted-foreground) }

#mate { display: grid; grid-template-columns: 48px minmax(0, 1fr) auto; align-items: center; gap: 6px 10px; margin-block: 4px 8px }
#mate p { margin: 0; line-height: 1.3 }
#mate .hint { grid-column: 1 / -1 }
