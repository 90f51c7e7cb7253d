.charts {
  --over: light-dark(#efb968, #b7813a);
  --under: light-dark(#3db6dc, #2a9fbf);
  --hatch-ink: light-dark(#0b4a6640, #ffffff45);
  --hatch: repeating-linear-gradient(135deg, var(--hatch-ink) 0 1px, transparent 0 6px);
  display: grid;
  grid-template-columns: repeat(auto-fit, minmax(min(21rem, 100%), 1fr));
  gap: 1rem;
  print-color-adjust: exact;
}

section { break-inside: avoid }
header { display: flex; flex-wrap: wrap; align-items: center; gap: .5rem }
header :last-child { margin-inline-start: auto }

.plot { position: relative; height: 7.5rem; margin-block: 1.1rem 1.2rem; border-bottom: 1px solid var(--border) }
ol { display: flex; align-items: end; justify-content: space-around; gap: .4rem; height: 100%; margin: 0; padding: 0; list-style: none }
ol li { position: relative; flex: 0 1 3.25rem; margin: 0; border-radius: 4px 4px 0 0; background: var(--under) }
ol li.over { background: var(--over) }
ol b, ol small { position: absolute; z-index: 1; left: 50%; translate: -50%; font-size: .75rem; line-height: 1.1; white-space: nowrap }
ol b { bottom: calc(100% + 3px); padding-inline: 2px; border-radius: 3px; background: var(--card) }
ol small { top: calc(100% + 5px); color: var(--muted-foreground); font-size: .7rem }

.crowded { gap: 1px; padding-inline: 1rem }
.crowded li:not(:first-child, :last-child) > * { opacity: 0 }

.tap, .target { position: absolute; inset-inline: 0; bottom: 0 }
.tap { background: var(--hatch) }
.target { border-top: 2px dashed var(--foreground) }

.legend { display: flex; flex-wrap: wrap; gap: .25rem 1.25rem; margin: 0; padding: 0; list-style: none; color: var(--muted-foreground); font-size: .8rem }
.legend li { display: flex; align-items: center; gap: .4rem; margin: 0 }
.legend li::before { content: ""; width: 1.25rem }
.target-key::before { border-top: 2px dashed var(--foreground) }
.tap-key::before { height: .8rem; background: var(--hatch) }
