.paper {
  display: grid;
  grid-template-columns: minmax(0, 1fr);
  gap: 0.7rem;
  color: var(--ink);
  print-color-adjust: exact;
}

.paper header { display: flex; align-items: center; justify-content: space-between; gap: 1rem }
.paper :is(h2, h3, p, ul, ol, li) { margin: 0 }
.paper h2 { font-size: 1.5rem; overflow-wrap: anywhere }

/* On paper the map saves ink, and its lines can be told apart without color. */
.paper { --dog-left: #0b6fa4; --dog-right: #8438c0; --dog-ink: #9a6400 }
.paper .ring { --chalk: #222; --grass: #fff; border: 1px solid #999 }
.paper :is(.dog-line, .way-in) { stroke: var(--dog-ink) }
.paper .line-end { fill: var(--dog-ink) }
.paper .trail.dog-right { stroke-dasharray: 55 25 }
.paper .flagged-leg { opacity: 0.4 }

.legend {
  display: flex;
  flex-wrap: wrap;
  gap: 0.2rem 1.25rem;
  padding: 0;
  list-style: none;
  font-size: 0.8rem;
}

.stroke::before {
  content: "";
  display: inline-block;
  width: 1.6rem;
  margin-inline-end: 0.4rem;
  border-top: 3px dotted var(--side, var(--dog-ink));
  vertical-align: middle;
}

.stroke.dog-left::before { border-top-style: solid }
.stroke.dog-right::before { border-top-style: dashed }

.turns h3 { font-size: 0.9rem }
.turns ol { columns: 20rem; padding: 0; list-style: none; font-size: 0.8rem }
.turns li { break-inside: avoid }

.paper table { font-size: 0.8rem }
.paper :is(tr, th, td) { background: #fff }
.paper td { min-width: 0; padding-block: 0.3rem; vertical-align: top }
.paper td:first-child, .cross-note, .flag-note { font-weight: 700 }
.paper .cross-note + .cross-note { margin-block-start: 0.4em }
.flag-note, .paper .consequence { color: #b3261e }
.obstacle-name { white-space: nowrap }

@media screen {
  .desk { padding: min(1.5rem, 2vw); background: var(--muted) }

  .paper {
    max-width: 56rem;
    margin: auto;
    padding: min(2rem, 4vw);
    background: #fff;
    box-shadow: 0 2px 14px #0002;
  }
}

@media print {
  .app, main, main > [role="tabpanel"] { display: block; min-height: 0 }
  .app > :not(main), .paper header button { display: none }
  .paper .ring { width: 88%; margin: auto }
  .paper :is(table, .turns ol) { font-size: 0.7rem }
  .paper tr { break-inside: avoid }
  .app :focus-visible { outline: none }
}
