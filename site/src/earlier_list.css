section { display: grid; gap: 0.5rem; margin-top: 1.5rem; outline: none }
ol { display: grid; grid-template-columns: repeat(auto-fill, minmax(min(18rem, 100%), 1fr)); gap: 0.6rem; margin: 0; padding: 0; list-style: none }
small { display: block }

.entry { display: grid; grid-template: 1fr auto / minmax(0, 1fr) auto; align-items: center; gap: 0.4rem; margin: 0; padding: 0.5rem; border-radius: 0.5rem; background: #0a1a19aa }
.entry > :first-child { grid-column: 1 / -1; align-self: start }
.entry > :last-child { grid-column: 2 }
.add { justify-self: start }
.napkin { display: grid; grid-template-columns: 4rem 1fr; align-items: center; gap: 0.75rem }
.napkin:hover { color: var(--gold) }

.several { grid-template-columns: 100%; gap: 0.4rem }
.several .pictures { display: grid; grid-template-columns: repeat(4, minmax(0, 4rem)); gap: 0.25rem }
