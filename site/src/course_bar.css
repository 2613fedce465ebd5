.arranging { display: grid; gap: 0.25rem }
.bar { justify-content: space-between; gap: 0.25rem }
label { display: flex; align-items: center; gap: 0.4rem; color: var(--muted-foreground); font-weight: 400 }
select { width: auto; height: 1.75rem; min-height: 0; padding-block: 0 }
.segmented [aria-pressed=true] { background: #102625; color: var(--gold) }

@media (width < 34rem) {
  .arranging { flex: 1 }
  .bar button, select { height: 2.75rem }
  .bar button.icon { width: 2.75rem }
}
