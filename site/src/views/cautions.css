section { break-inside: avoid }
ul { display: grid; grid-template-columns: repeat(auto-fit, minmax(min(20rem, 100%), 1fr)); gap: .75rem 2rem; margin: 0; padding: 0; list-style: none }
li { margin: 0; color: var(--muted-foreground) }
b { display: block; color: var(--foreground) }
