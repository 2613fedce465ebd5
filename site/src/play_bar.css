.bar { gap: 0.5rem 1rem }
button { min-width: 5.75rem }
label { display: flex; flex: 1 1 9rem; align-items: center; gap: 0.6rem; color: var(--muted-foreground); font-weight: 400 }
input { flex: 1; min-width: 0 }
select { width: auto }
