.scene {
  --sky: 4.75rem;
  --freeboard: 14px;
  --bank: clamp(1.75rem, 6vw, 4rem);
  --concrete: light-dark(#fffdf8, #77828a);
  --zenith: light-dark(#bfe6fa, #0f1f38);
  --horizon: light-dark(#f2fbff, #27405c);
  --earth: light-dark(#eddfc4, #2c261e);
  --earth-text: light-dark(#54401c, #d8c6a3);
  --plaster: light-dark(#e3f0f3, #3a4d57);
  --line: light-dark(#0b4a66, #d9f4ff);
  --limit: light-dark(#d03a27, #ff8672);
  --wing: light-dark(#6a3fb0, #cdb2ff);
  --move: 1.1s ease-in-out;
  padding: calc(var(--sky) + var(--freeboard)) var(--bank) .75rem;
  overflow: hidden;
  background:
    linear-gradient(var(--zenith), var(--horizon)) top / 100% var(--sky) no-repeat,
    radial-gradient(#8a6b3c33 1px, transparent 1.6px) 0 0 / 19px 17px,
    radial-gradient(#8a6b3c26 1.5px, transparent 2.2px) 7px 9px / 37px 29px,
    var(--earth);
  print-color-adjust: exact;
}

.basin { position: relative; height: clamp(9.5rem, 17vw, 13.5rem) }

/* This is the band of tile between the deck and the normal waterline. */
.basin::before {
  content: "";
  position: absolute;
  inset: auto -7px 100%;
  height: var(--freeboard);
  border-inline: 7px solid var(--concrete);
  background: repeating-linear-gradient(90deg, #17698f 0 13px, #b9dde9 0 14px);
}

.walls, .tiles { position: absolute; inset: 0; width: 100%; height: 100% }
.walls { overflow: visible }
.walls polyline { fill: none; stroke: var(--concrete); stroke-width: 14px; stroke-linejoin: round; vector-effect: non-scaling-stroke }
.tiles { background: var(--plaster) }
.tiles::after {
  content: "";
  position: absolute;
  inset: 0;
  background: linear-gradient(#0b4a6614 1px, transparent 0) 0 0 / 28px 28px, linear-gradient(90deg, #0b4a6614 1px, transparent 0) -1px 0 / 28px 28px;
}

.water { position: absolute; inset: 0; background: linear-gradient(var(--water-top), var(--water-bottom)); transition: top var(--move) }
.cloud { height: 100%; background: #b4d3b880; transition: opacity var(--move) }

.waterline, .limit, .wing { position: absolute; right: 0; margin-top: -1px; font-size: .8rem; font-weight: 600; white-space: nowrap }
.waterline span, .limit span, .wing span { position: absolute; z-index: 1; top: .25rem; padding: .1rem .5rem; border-radius: 1rem; color: white }
.waterline { border-top: 2px solid var(--line) }
.waterline span { right: 1.9rem; background: #0b4a66 }
.waterline.shorter span { top: auto; bottom: .35rem }
.limit { inset-inline: calc(-1 * var(--bank)); margin-top: 1px; border-top: 2px dashed var(--limit) }
.limit span { left: .4rem; background: #c2321f }
.wing { left: 0; min-height: .4rem; border-top: 3px dotted var(--wing) }
.wing::before { content: ""; position: absolute; inset: 0 auto 0 30%; border-left: 2px solid var(--wing) }
.wing span { top: 100%; left: 30%; translate: -50%; background: #6a3fb0 }

/* The wing's label may hang below a limit's that's already under the pool. */
.basin:has(.wing) { margin-bottom: 3.75rem }

.parasol { position: absolute; bottom: calc(100% + var(--freeboard)); left: 10%; width: 6.5rem }
.ladder { position: absolute; top: -46px; right: -21px; width: 44px }
.duck { position: absolute; width: 2.25rem; translate: -50% -78%; transition: top var(--move), left var(--move) }
.duck :global(svg) { display: block }

.floor { display: flex; gap: 3px; margin: 1.25rem 0 0; padding: 0; list-style: none; color: var(--earth-text); font-size: .8rem }
.floor li { flex-basis: 0; min-width: 4.25rem; margin: 0; padding-top: .2rem; border-top: 2px solid #a88d5c; text-align: center }

@media (max-width: 40rem) {
  .floor b { display: block }
  .waterline, .limit, .wing { font-size: .72rem }
}

@media (prefers-reduced-motion: reduce) {
  .scene { --move: 0s }
}
