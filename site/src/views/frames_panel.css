.parts { display: grid; grid-template-columns: repeat(4, 1fr); gap: 7px }

.part { display: grid; grid-template-columns: 1fr 1fr; border-radius: 7px; background: #ffffff12 }
.part:has(.pick[aria-pressed="true"]) { box-shadow: 0 0 0 2px var(--limestone) }
.part button { display: grid; place-items: center; height: 32px; padding: 0 }

.pick { border-radius: 7px 0 0 7px; background: var(--ink); color: white; font-weight: 700 }
.lock { border-radius: 0 7px 7px 0; color: var(--muted-foreground) }
.lock[aria-pressed="true"] { background: var(--limestone); color: #2a2015 }

.dials { margin-block: 10px; padding: 8px 12px 10px; border-top: 3px solid var(--ink); border-radius: 8px; background: #ffffff0b }

.dial { display: grid; grid-template-columns: 3.1rem minmax(0, 1fr) 2.7rem; align-items: center; gap: 6px; font-weight: 400 }
.dial input { width: 100%; height: 26px; min-height: 0; margin: 0 }
.reading { text-align: end; font-variant-numeric: tabular-nums; color: var(--muted-foreground) }

.at-limit { color: var(--primary-text) }

.formulas { margin-top: 4px; color: var(--muted-foreground) }
.formulas p { margin: 0; font: 0.72rem/1.5 ui-monospace, Menlo, Consolas, monospace; white-space: nowrap }

.actions { display: flex; gap: 6px }
.actions button { flex: auto }
