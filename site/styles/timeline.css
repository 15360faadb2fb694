.deck { padding: 0.5rem 1rem 0.75rem; background: var(--card) }

.transport { display: flex; flex-wrap: wrap; align-items: center; justify-content: space-between; gap: 0.25rem 1rem }
.transport .buttons { display: flex; align-items: center; gap: 0.25rem }
.transport .play { width: 5.5rem }
.clock { min-width: 4.2rem; font-size: 1.15rem; font-weight: 600; font-variant-numeric: tabular-nums; text-align: end }

.readout { display: flex; align-items: center; gap: 0.5rem; margin: 0; padding: 0; list-style: none; font-variant-numeric: tabular-nums }
.readout li { margin: 0; white-space: nowrap }
.readout .tag { width: 7.5rem }

.tag { display: inline-flex; align-items: center; justify-content: center; gap: 0.3rem; padding: 0.15rem 0.5rem; border-radius: 1rem; background: var(--muted); font-size: 0.82rem; font-weight: 600; white-space: nowrap }
.tag:is(.dog-left, .dog-right) { background: var(--side); color: var(--ink) }
