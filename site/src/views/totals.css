.totals { display: grid; grid-template-columns: repeat(auto-fit, minmax(9rem, 1fr)); gap: .75rem; margin: 0 }
.totals div { padding: .85rem 1rem; border-radius: var(--panel-radius); background: var(--card); box-shadow: var(--panel-edge) }
dt { display: flex; align-items: center; gap: .4rem; color: var(--primary-text); font-weight: 600 }
dd { margin: 0; color: var(--muted-foreground); overflow-wrap: anywhere }
dt + dd { margin-top: .2rem; color: var(--foreground); font-size: 1.4rem; font-weight: 700; letter-spacing: -.02em }
