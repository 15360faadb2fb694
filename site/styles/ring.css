/* Lengths in the ring are centimeters of grass. */
.ring {
  --chalk: #fff;
  --grass: #24603f;
  display: block;
  width: 100%;
  fill: none;
  stroke-linejoin: round;
  user-select: none;
}

.ring text { font-size: 52px; font-weight: 700; text-anchor: middle; dominant-baseline: central }
.ring .grass { fill: var(--grass) }
.ring .mown { fill: var(--chalk); opacity: 0.03 }

.ring .ruler {
  fill: var(--chalk);
  opacity: 0.55;
  font-size: 42px;
  font-weight: 400;
  text-anchor: start;
  dominant-baseline: auto;
}

.ring .halo { stroke: transparent; stroke-width: 120; stroke-linecap: round }
.ring .bar { stroke: var(--chalk); stroke-width: 14 }
.ring .stripes { stroke: var(--tunnel); stroke-dasharray: 0 28 28 0 }
.ring .wings { stroke: var(--chalk); stroke-width: 32 }
.ring .tube { stroke: var(--tunnel) }
.ring .ribs { stroke: #ffffff59; stroke-dasharray: 8 22.7 }
.ring .way-in { stroke: var(--dog); stroke-width: 12; stroke-linecap: round }
.ring .cone circle { fill: var(--dog) }
.ring .cone text { fill: var(--ink); letter-spacing: -3px }

.ring .dog-line {
  stroke: var(--dog);
  stroke-width: 10;
  stroke-linecap: round;
  stroke-dasharray: 2 24;
}

.ring .line-end { fill: var(--dog) }
.ring .line-end text { font-size: 46px }

.ring .route { stroke: var(--chalk); stroke-width: 6; opacity: 0.7 }
.ring .trail { stroke: var(--side); stroke-width: 18 }
.ring .flagged-leg { stroke: var(--flag); stroke-width: 54; stroke-linecap: round }
.ring .collision { fill: var(--flag); stroke: var(--chalk); stroke-width: 7 }
.ring :is(.crossing-line, .letter-line) { stroke: var(--chalk); stroke-width: 6 }
.ring .crossing rect { fill: var(--ink); stroke: var(--side); stroke-width: 7 }
.ring .crossing text { fill: #fff; font-size: 46px }

.ring :is(.pin, .dot) { fill: #fff; stroke: var(--ink); stroke-width: 7 }
.ring .keyframe text { fill: var(--ink) }
.ring .lost :is(.pin, .dot) { fill: var(--flag); stroke: var(--chalk) }
.ring .lost text { fill: #fff }

.ring .runners { pointer-events: none }
.ring .sight-line { stroke: #fff3c4; stroke-width: 5; stroke-dasharray: 22 16; opacity: 0.8 }
.ring .ghost-handler { stroke: #fff; stroke-width: 8; stroke-dasharray: 18 14 }
.ring .shirt { fill: #ff7a59; stroke: var(--ink); stroke-width: 6 }
.ring .arm { stroke: #ffdcc0; stroke-width: 22; stroke-linecap: round }
.ring .face { fill: #ffdcc0 }
.ring .hair, .ring .ears { fill: #3b2314 }
.ring .coat { fill: #e88f2a; stroke: var(--ink); stroke-width: 5 }
.ring .blaze { fill: #fff }
.ring .legs { stroke: #fff; stroke-width: 12; stroke-linecap: round }
.ring .tail { stroke: #e88f2a; stroke-width: 15; stroke-linecap: round }
.ring .underground { opacity: 0.45 }

.ring .call {
  fill: #fff;
  font-size: 60px;
  stroke: var(--ink);
  stroke-width: 16;
  paint-order: stroke;
}

.ring .unheard { fill: #ffb4ad; text-decoration: line-through }

/* Only the grass and the pieces that can be moved take the pointer. */
#ring { touch-action: none }
#ring > * { pointer-events: none }
#ring > .ground { pointer-events: auto; cursor: crosshair }
#ring > .piece { pointer-events: auto; cursor: grab; outline: none }
.piece:is(:hover, :focus-visible) .halo { stroke: #ffffff38 }
.piece:is([aria-pressed="true"], .selected) .halo { stroke: #ffffff60 }
.ring :is(.keyframe, .spot) .halo { fill: transparent; stroke-width: 40 }
.ring .aside .halo { pointer-events: none }
.ring .dial { fill: #fff; stroke: var(--ink); stroke-width: 8 }
.ring .blocked .halo { stroke: var(--flag) }

/* state/screen.stet has the same query, and rules/labels.stet has the sizes that this gives. */
@media screen and (width < 40rem) {
  .ring :is(.cone, .keyframe, .spot, .dial, .crossing) > * { scale: 1.6 }
}
