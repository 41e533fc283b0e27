dl { display: grid; grid-template-columns: auto 1fr; gap: 0.6rem 1rem; margin: 0 0 1rem; }
dt { font-weight: 600; color: var(--foreground); }
dt small { display: block; font-weight: 400; color: var(--muted-foreground); }
dd { margin: 0; }
