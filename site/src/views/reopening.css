section { break-inside: avoid }
h3 { font: 700 1.4rem / 1.25 var(--font-heading) }
section :global(ul) { margin: 0 }
dl { display: grid; grid-template-columns: repeat(auto-fit, minmax(11rem, 1fr)); gap: .75rem; margin: 0 }
dt { color: var(--primary-text); font-weight: 600 }
dd { margin: 0; color: var(--muted-foreground) }
dt + dd { color: var(--foreground); font-size: 1.25rem; font-weight: 700 }
section > button { justify-self: start }
