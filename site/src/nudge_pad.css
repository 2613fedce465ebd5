/* Its height is fixed, so that the arrows stay under the pointer whatever it says. */
.pad { display: flex; align-items: center; gap: 0.125rem; height: 2.5rem; padding-inline: 0.25rem; outline: none }
button { flex: none; touch-action: manipulation }
p { margin: 0 0 0 0.375rem; color: var(--muted-foreground); font-size: 0.75rem; line-height: 1.2 }
p.refused { color: var(--gold) }

@media (width < 34rem), (pointer: coarse) {
  .pad { height: 3.25rem }
  .pad button { width: 2.75rem; height: 2.75rem }
}
