/* The deck keeps its height without a run, or the ring would move under an obstacle that's held. */
.deck { min-height: 12.5rem; padding: 0.5rem 1rem 0.75rem; background: var(--card) }

.transport {
  display: flex;
  flex-wrap: wrap;
  align-items: center;
  justify-content: space-between;
  gap: 0.25rem 1rem;
}

.transport .buttons { display: flex; align-items: center; gap: 0.25rem }
.transport .play { width: 5.5rem }

.clock {
  min-width: 4.2rem;
  font-size: 1.15rem;
  font-weight: 600;
  font-variant-numeric: tabular-nums;
  text-align: end;
}

.readout {
  display: flex;
  align-items: center;
  gap: 0.5rem;
  margin: 0;
  padding: 0;
  list-style: none;
  font-variant-numeric: tabular-nums;
}

.readout li { margin: 0; white-space: nowrap }
.readout .tag { width: 7.5rem }

.tag {
  display: inline-flex;
  align-items: center;
  justify-content: center;
  gap: 0.3rem;
  padding: 0.15rem 0.5rem;
  border-radius: 1rem;
  background: var(--muted);
  font-size: 0.82rem;
  font-weight: 600;
  white-space: nowrap;
}

.tag:is(.dog-left, .dog-right) { background: var(--side); color: var(--ink) }

.timeline {
  display: grid;
  grid-template-columns: auto minmax(0, 1fr);
  gap: 1.25rem;
  margin: 0.7rem 0.5rem 0 0;
  font-size: 0.75rem;
  user-select: none;
}

.lane-names, .lanes { display: grid; grid-template-rows: 1.5rem 1.4rem 2.6rem 1.9rem; gap: 0.25rem }
.lane-names { align-items: center; color: var(--muted-foreground) }
.lanes, .lane { position: relative }
.lane > * { position: absolute; display: grid; place-items: center; white-space: nowrap }

/* The slider is invisible and covers the lanes, so a drag anywhere on them scrubs. */
.scrubber {
  position: absolute;
  inset: 0;
  width: 100%;
  height: 100%;
  margin: 0;
  padding: 0;
  appearance: none;
  opacity: 0;
  cursor: ew-resize;
}

.scrubber::-webkit-slider-thumb { appearance: none; width: 1px; height: 8rem; border: 0 }
.scrubber::-moz-range-thumb { width: 1px; height: 8rem; border: 0 }

.playhead {
  position: absolute;
  inset-block: -0.2rem 0;
  width: 2px;
  translate: -1px;
  background: var(--foreground);
  pointer-events: none;
}

.playhead::before {
  content: "";
  position: absolute;
  top: -4px;
  left: -5px;
  border: 6px solid transparent;
  border-top: 8px solid var(--foreground);
}

.scrubber:focus-visible + .playhead { box-shadow: 0 0 0 1px var(--ring) }

.dog-lane, .keyframe-lane {
  background: linear-gradient(var(--border), var(--border)) center / 100% 2px no-repeat;
}

.milestone, .key { top: 50%; translate: -50% -50%; font-weight: 700 }

.milestone {
  width: 1.3rem;
  height: 1.3rem;
  border-radius: 50%;
  background: var(--dog);
  color: var(--ink);
}

.crash { background: var(--flag); color: #fff }

.in-tunnel {
  inset-block: 0.25rem;
  background: repeating-linear-gradient(90deg, #0000 0 5px, #fff5 5px 7px) var(--tunnel);
}

.spell, .leg, .turn-window { container-type: inline-size }

.spell {
  display: flex;
  inset-block: 0;
  border-radius: 4px;
  background: var(--side);
  color: var(--ink);
}

.side-name { margin: auto }

.change {
  display: flex;
  flex: none;
  align-items: center;
  gap: 0.1rem;
  height: 100%;
  padding: 0 0.25rem;
  border-radius: 4px 0 0 4px;
  background: #33443b;
  color: #fff;
  font-weight: 700;
}

.leg {
  bottom: 0;
  min-height: 2px;
  align-content: end;
  border-inline: 1px solid var(--card);
  border-radius: 4px 4px 0 0;
  background: light-dark(#cfe3d5, #2c4d3a);
}

.leg.too-fast { background: var(--flag); color: #fff; font-weight: 700 }

.limit {
  inset-inline: 0;
  place-items: end;
  border-bottom: 1px dashed var(--muted-foreground);
  color: var(--muted-foreground);
  font-size: 0.68rem;
  line-height: 1.2;
}

/* A jump can be both kinds of turn, so each kind has half of the lane. */
.turn-window {
  height: calc(50% - 1px);
  min-width: 2px;
  border-radius: 3px;
  background: light-dark(#a9dcb9, #2f6b47);
  font-size: 0.68rem;
  line-height: 1;
}

.turn-window.for-backside { top: 0 }
.turn-window.for-wrap { bottom: 0 }
.turn-window.missed { background: none; box-shadow: inset 0 0 0 1.5px var(--flag) }

/* A bar that's too narrow for its words goes without them. */
@container (width < 8.6rem) { .change + .side-name { display: none } }
@container (width < 4.5rem) { .side-name, .change span { display: none } }
@container (width < 2.7rem) { :is(.leg, .turn-window) span { display: none } }

.delay { top: calc(50% - 3px); height: 6px; border-radius: 3px; background: var(--flag) }

.lane > .key {
  z-index: 1;
  width: 1.6rem;
  height: 1.6rem;
  min-height: 0;
  color: var(--ink);
  font-size: inherit;
  cursor: grab;
  touch-action: none;
}

/* A browser sends pointerdown even to a disabled button, so let the press through to the slider. */
.lane > .key:disabled { pointer-events: none }

.key::before {
  content: "";
  position: absolute;
  z-index: -1;
  inset: 2px;
  border: 1.5px solid var(--ink);
  border-radius: 50%;
  background: #fff;
}

.key.has-signal::before { border-radius: 4px; rotate: 45deg }
.lane > .key.lost { color: #fff }
.key.lost::before { border-color: var(--flag); background: var(--flag) }
.key[aria-pressed="true"]::before { outline: 3px solid var(--ring); outline-offset: 1px }

/* The readout gets a row to itself, so that it doesn't wrap and unwrap as its words change. */
@media (width < 48rem), (60rem <= width < 72rem) {
  .readout { width: 100% }
  .readout li:first-child { flex: 1; overflow: hidden; text-overflow: ellipsis }
  .deck { min-height: 14rem }
}

@media (width < 40rem) {
  .readout { gap: 0.25rem; font-size: 0.75rem }
  .readout .tag { width: 5.6rem; font-size: inherit }
  .readout svg, .lane-names { display: none }
  .timeline { display: block; margin-inline: 0 }
}
