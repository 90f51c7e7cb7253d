figure { margin: 0; overflow: hidden; border-radius: var(--panel-radius); background: var(--card); box-shadow: var(--panel-edge); break-inside: avoid }
figcaption { display: flex; flex-wrap: wrap; align-items: center; gap: .5rem 1rem; margin: 0; padding: .75rem 1rem; font-size: inherit }
button { min-width: 5.75rem }
input { flex: 1 1 8rem; width: auto }
p { flex: 12 1 24rem; display: grid }
b { color: var(--foreground) }

@media print {
  button, input { display: none }
}
