h2 { display: flex; justify-content: space-between }
#cost { color: var(--brass) }

dl { display: grid; grid-template-columns: 1fr auto; gap: 0.2rem 0.6rem; margin: 0 }
dt { color: inherit }
dd { margin: 0; text-align: end; font-variant-numeric: tabular-nums }
small { margin-inline-start: 0.5rem; color: var(--muted-foreground) }
p { margin: 0.4rem 0 0; font-size: 0.9rem }
