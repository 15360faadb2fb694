.app { display: grid; grid-template: auto 1fr / minmax(0, 1fr); min-height: 100dvh }

.top {
  display: flex;
  flex-wrap: wrap;
  align-items: center;
  gap: 0.25rem 2rem;
  padding: 0.4rem 1rem;
  border-bottom: 1px solid var(--border);
  background: var(--card);
}

.top h1 {
  display: flex;
  align-items: center;
  gap: 0.5rem;
  margin: 0;
  font-size: 1.1rem;
  white-space: nowrap;
}

.top h1 svg { color: var(--primary-text) }
.top .tools { display: flex; gap: 0.15rem; margin-inline-start: auto }

main, main > [role="tabpanel"] {
  display: grid;
  grid-template-columns: minmax(0, 1fr);
  margin: 0;
  padding: 0;
}

.no-run {
  display: grid;
  place-content: center;
  justify-items: center;
  gap: 0.5rem;
  min-height: 10rem;
  text-align: center;
}

.no-run > * { margin: 0 }

.workbench { display: grid; grid-template-columns: minmax(0, 1fr); align-content: start }
.stage { display: grid; grid-template-columns: minmax(0, 1fr) }
.ringside { position: relative; display: grid; place-items: center; background: #17402a }
.ring-frame { width: 100% }

/* On a wide screen everything fits the window, and the ring takes the room that's left. */
@media screen and (min-width: 60rem) {
  .workbench {
    grid-template: minmax(0, 1fr) / minmax(0, 1fr) 22rem;
    height: 100%;
    min-height: 36rem;
    contain: size;
  }

  .stage { grid-template-rows: minmax(0, 1fr) auto }
  .ringside { container-type: size; padding: 0.5rem }
  .ring-frame { width: min(100cqw, 100cqh * 36 / 22); outline: 2px solid #ffffff40 }
}

.help { width: 52rem; max-width: calc(100vw - 2rem) }
.help .columns { --gap: 2rem; align-items: start }

@media (width < 40rem) {
  .top { gap: 0; padding: 0.25rem 0.5rem 0 0.75rem }
  .top h1 { font-size: 0.95rem }
  .top [role="tablist"] { order: 1; width: 100%; border: 0 }
  .ring-frame button[aria-disabled="true"] { display: none }
}
