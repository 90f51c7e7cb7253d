.chore { display: grid; justify-items: start; gap: .1rem; text-align: start }
.reminder { color: var(--primary-text); font-weight: 600 }
section :global(td) { vertical-align: top }
section { outline: none }
