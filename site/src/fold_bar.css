@media (width < 34rem) {
  .bar { grid-area: 1 / 2; display: grid; grid-template-columns: 100%; align-content: center; gap: 0.25rem }
  .bar > button { width: 100%; height: 2.75rem; padding: 0; font-size: 0.7rem; line-height: 1.2; white-space: normal }
}
