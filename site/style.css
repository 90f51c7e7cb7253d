@import "stet/look";

@palette { color: #08799c }

:root {
  --font-heading: "Iowan Old Style", Charter, Georgia, serif;
  --water-top: light-dark(#7fdcee, #2a9fbf);
  --water-bottom: light-dark(#1593c4, #0d5585);
  --page: light-dark(#eef6f8, #0b151a);
  --panel-radius: .85rem;
  --panel-edge: 0 0 0 1px var(--border);
}

h1, h2, h3, p { margin: 0 }

.panel { display: grid; grid-template-columns: minmax(0, 1fr); gap: .75rem; align-content: start; padding: 1rem 1.15rem; border-radius: var(--panel-radius); background: var(--card); box-shadow: var(--panel-edge) }

main { display: grid; grid-template-columns: minmax(0, 1fr); min-height: 100dvh; background: var(--page) }

.sidebar { display: grid; gap: 1rem; align-content: start; padding: 1.5rem; background: var(--card) }
.sidebar h1 { margin-bottom: .35rem; font-size: 1.5rem; color: var(--primary-text) }

/* On a wide screen the form scrolls by itself, so the plan stays in sight while it's filled in. */
@media screen and (min-width: 60rem) {
  main { grid-template-columns: 25rem minmax(0, 1fr) }
  .sidebar { position: sticky; top: 0; height: 100dvh; overflow-y: auto; border-right: 1px solid var(--border) }
}

@media print {
  :root { --page: white }
  .sidebar, .screen-only { display: none }

  /* A table grows when it runs onto another sheet. A grid doesn't make room for that, and covers
     what comes next, so nothing around a table may be a grid here. */
  main, .panel:has(table), .panel:has(table) > * { display: block }
  .panel:has(table) > * + * { margin-top: .75rem }
  tr, p, small, li, dl, header { break-inside: avoid }
  h3 { break-after: avoid }
}
