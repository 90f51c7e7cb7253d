.questions { display: grid; gap: 1.5rem; counter-reset: part }
section { display: grid; gap: .85rem }

h2 { display: flex; align-items: center; gap: .6rem; font-size: 1.15rem }
h2::before {
  counter-increment: part;
  content: counter(part);
  display: grid;
  place-items: center;
  width: 1.6rem;
  height: 1.6rem;
  border-radius: 50%;
  background: var(--primary);
  color: var(--primary-foreground);
  font: 700 .85rem var(--font-sans);
}

.holds { margin-inline-start: auto }

.outlines { display: grid; grid-template-columns: repeat(4, minmax(0, 1fr)); gap: .4rem }
.outlines button { flex-direction: column; gap: .2rem; height: auto; padding: .5rem .1rem; font-size: .72rem; white-space: normal }
.outlines svg { width: 2.75rem; height: 1.75rem; fill: none; stroke: currentColor; stroke-width: 1.5; stroke-linejoin: round }
.outlines [aria-pressed=true] { border-color: var(--primary); box-shadow: 0 0 0 1px var(--primary) }
.outlines [aria-pressed=true] svg { fill: var(--water-top) }

.pairs { display: grid; grid-template-columns: repeat(2, minmax(0, 1fr)); gap: .75rem; align-items: start }
.wide { grid-column: 1 / -1 }

.readings { display: grid; grid-template-columns: auto repeat(3, minmax(0, 1fr)); gap: .4rem .5rem; align-items: center; font-size: .875rem }
.readings :global(small) { grid-column: 1 / -1 }
