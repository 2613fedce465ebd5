.dish { display: grid; grid-template-columns: 3rem auto; align-items: center; gap: 0.75rem; padding-block: 0.2rem }
.dish small { display: block }

/* It's sized by the score's width, and centered on the score's cloth. */
.menu-card {
  position: absolute;
  top: 50%;
  left: 64%;
  display: grid;
  grid-template-columns: 1fr 1fr;
  gap: 1cqw 3cqw;
  width: max(41cqw, 10.5rem);
  padding: 3cqw 4cqw;
  outline: 1px solid var(--gold);
  outline-offset: -1.1cqw;
  background: #182c3c;
  box-shadow: 0 6px 18px #0006;
  font: max(2.3cqw, 0.75rem) / 1.2 var(--font-heading);
  text-align: center;
  translate: -50% -50%;
  rotate: 2deg;
}

.menu-card :is(h3, p) { grid-column: 1 / -1 }
.menu-card h3 { margin: 0; color: var(--gold); font-size: 1.5em; font-style: italic; font-weight: 400 }
.menu-card p { margin: 0 0 1.5cqw; font-size: 0.9em }
.menu-card button { display: grid; gap: 0.6cqw; grid-template-columns: 100%; font: inherit; text-align: center; transition: scale 120ms }
.menu-card button:hover { color: var(--gold); scale: 1.05 }
