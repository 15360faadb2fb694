.panel { overflow-y: auto; border-inline-start: 1px solid var(--border) }
.panel > * { margin: 0; padding: 0.85rem 1rem; border-bottom: 1px solid var(--border) }
.panel > :last-child { border-bottom: 0 }
.panel > section { display: grid; grid-template-columns: minmax(0, 1fr); gap: 0.55rem }
.panel h2 { display: flex; align-items: center; gap: 0.5rem; margin: 0; font-size: 1rem }
.panel p { margin: 0 }

.slider { display: flex; align-items: center; gap: 0.5rem }
.slider span { flex: 0 0 6.6rem }
.slider input { flex: 1; min-width: 0 }

.slider b {
  min-width: 3rem;
  font-variant-numeric: tabular-nums;
  text-align: end;
  white-space: nowrap;
}

.figures { display: flex; justify-content: space-between; gap: 0.5rem }
.figures dt { color: var(--muted-foreground); font-size: 0.75rem; font-weight: 400 }
.figures dd { margin: 0; font-size: 1.1rem; font-weight: 650; font-variant-numeric: tabular-nums }

.flag, .all-clear {
  display: grid;
  grid-template-columns: auto 1fr;
  gap: 0 0.55rem;
  padding: 0.5rem 0.7rem;
  border-radius: var(--radius);
  text-align: start;
  white-space: normal;
}

.flag svg, .all-clear svg { margin-top: 0.2rem }
.flag { background: color-mix(in srgb, var(--flag) 9%, var(--card)) }
.flag:hover { background: color-mix(in srgb, var(--flag) 16%, var(--card)) }
.flag svg { color: var(--flag) }
.flag .consequence { grid-column: 2; margin-top: 0.2rem }
.flag small { grid-column: 2; color: var(--muted-foreground) }
.all-clear { background: color-mix(in srgb, var(--primary) 14%, var(--card)) }

/* The editor keeps its height, so that the flags below don't jump when one is clicked. */
.editor { min-height: 12.25rem; align-content: space-between }
.editor h2 small { color: var(--muted-foreground); font-weight: 400 }
.setting { display: flex; align-items: center; gap: 0.5rem }
.setting > :first-child { flex: 0 0 3rem }
.setting > :is(input, select) { flex: 1; min-width: 0 }
.panel:has(.order) .editor { position: sticky; top: 0; z-index: 1; background: var(--background) }
.editor .row { --gap: 0.35rem }

.wing-chooser { display: block; margin: 0; padding: 0; border: 0 }
.wing-chooser legend { margin: 0 0 0.2rem; padding: 0; font-size: inherit; font-weight: 500 }
.wing-chooser .segmented { display: grid; grid-template-columns: repeat(3, 1fr) }
.wing-chooser button { flex-direction: column; gap: 0; height: auto; padding: 0.2rem 0.25rem }
.wing-chooser small { font-variant-numeric: tabular-nums }

.order ul { gap: 0.25rem }
.order li { padding-block: 0.1rem }
.order .plain { display: inline-block; vertical-align: baseline; width: 5.5rem; text-align: start }
.order .plain[aria-pressed="true"] { color: var(--primary-text); font-weight: 700 }
