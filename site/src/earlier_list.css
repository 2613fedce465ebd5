section { display: grid; gap: 0.5rem; margin-top: 1.5rem; outline: none }
ol { display: grid; grid-template-columns: repeat(auto-fill, minmax(min(18rem, 100%), 1fr)); gap: 0.6rem; margin: 0; padding: 0; list-style: none }
small { display: block }

.entry { display: flex; align-items: center; justify-content: space-between; margin: 0; padding: 0.5rem; border-radius: 0.5rem; background: #0a1a19aa }
.napkin { display: grid; flex: 1; grid-template-columns: 4rem 1fr; align-items: center; gap: 0.75rem }
.napkin:hover { color: var(--gold) }

.several { grid-template-columns: 100%; gap: 0.4rem }
.several .pictures { display: grid; grid-template-columns: repeat(4, minmax(0, 4rem)); gap: 0.25rem }
