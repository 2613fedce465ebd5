.bar { gap: 0.5rem 1rem }
button { min-width: 5.75rem }
label { display: flex; flex: 1 1 9rem; align-items: center; gap: 0.6rem; color: var(--muted-foreground); font-weight: 400 }
input { flex: 1; min-width: 0 }
select { width: auto }

@media (width < 34rem) {
  .bar { display: contents }
  button { grid-area: 3 / 2; align-self: center; flex-direction: column; gap: 0.25rem; min-width: 0; height: 4.5rem; padding: 0; font-size: 0.75rem }
  label, select { grid-column: 1 / -1; width: 100%; margin-block: 0.25rem }
}
