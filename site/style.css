@import "stet/look";

@palette { color: #dcb567 }

/* It's always evening at this table, so the page has no light theme. */
:root { color-scheme: dark }

/* A step may make the page long enough to scroll, and that mustn't move the buttons. */
:root { overflow-y: scroll }

main.dark {
  --linen: #fdf8ec;
  --indigo: #33568c;
  --gold: #dcb567;
  --foreground: #f6eedb;
  --muted-foreground: #b1c3b9;
  --card: #183332;
  --popover: #183332;
  --secondary: #2c504c;
  --muted: #1d3b3a;
  --accent: #284a48;
  --border: #3a5a56;
  --input: #87a39d;
  --selected: #284a48;
  --primary: var(--gold);
  --primary-foreground: #221804;
  --font-heading: "Iowan Old Style", "Palatino Linotype", Palatino, Georgia, "Liberation Serif", serif;
}

/* A green tablecloth, with a candle somewhere above it. */
body {
  min-height: 100dvh;
  background:
    repeating-linear-gradient(0deg, #ffffff05 0 1px, transparent 1px 4px),
    repeating-linear-gradient(90deg, #00000010 0 1px, transparent 1px 4px),
    radial-gradient(70rem 44rem at 55% 12rem, #27504a, transparent) no-repeat,
    #102625;
}

main {
  display: grid;
  grid-template-columns: minmax(0, 1fr);
  gap: 0.5rem;

  /* A short window narrows the page, so that both napkins and their buttons stay in view. */
  max-width: clamp(64rem, 160dvh, 120rem);
  margin-inline: auto;
  padding: 0.5rem clamp(0.75rem, 3vw, 2.5rem) 1.5rem;
  overflow-x: clip;
  background: none;
}

main > header { display: flex; flex-wrap: wrap; align-items: center; justify-content: space-between; gap: 0.5rem 1rem }
h1 { font-size: clamp(1.6rem, 4vw, 2rem); font-weight: 400; letter-spacing: 0 }
h1 em { color: var(--gold) }
h2 { font: italic 1.4rem / 1.3 var(--font-heading); letter-spacing: 0 }

.setting { display: grid; grid-template-columns: minmax(0, 10fr) minmax(0, 13fr); gap: 1.5rem 2.5rem }
.setting section { display: grid; grid-row: span 3; grid-template: subgrid / minmax(0, 1fr); gap: 0.75rem; align-items: start }
.setting header { display: flex; flex-wrap: wrap; align-items: baseline; justify-content: space-between; gap: 0 1rem }
.setting .stack { --gap: 0.6rem }
.course { display: contents }

.courses { grid-column: 1 / -1; display: flex; flex-wrap: wrap; align-items: center; gap: 0.5rem 1rem }
.courses [role=tablist] { flex: 1 1 36rem; display: grid; grid-template-columns: repeat(8, minmax(0, 5.5rem)); gap: 0.25rem; margin: 0; border: 0; box-shadow: none; overflow: visible }
.courses [role=tab] { height: auto; min-width: 0; margin: 0; padding: 0.25rem; border: 1px solid transparent; border-radius: 0.5rem; background: #0a1a19aa; box-shadow: none }
.courses [role=tab][aria-selected=true] { border-color: var(--gold); background: var(--selected); color: var(--gold) }

.music-stand { position: relative; container-type: inline-size }
.bar { display: flex; flex-wrap: wrap; align-items: center; gap: 0.4rem }
.bar > .end { margin-inline-start: auto }

/* It's as wide as the widest line of that attribute, so that changing its words moves nothing. */
[data-room-for] { text-align: start; font-variant-numeric: tabular-nums }
[data-room-for]::after { content: attr(data-room-for); display: block; height: 0; overflow: hidden; visibility: hidden; white-space: pre }

/* These are drawn by the popover that holds a chip's arrows. */
.family .face { gap: 0.3rem; padding-inline: 0.5rem 0.25rem; border-radius: 1rem; font: inherit }
.family .face > svg { width: 0.75rem; height: 0.75rem; color: var(--muted-foreground) }
.nudging { --popover-width: 23rem }
.nudging > [role=dialog] { padding: 0 }

/* The notice that saving has failed. Left to Stet, it would lie over everything, even the arrows. */
.trouble { position: fixed; z-index: 3; inset: auto 0.5rem 0.5rem; width: fit-content; margin-inline: auto; padding: 0.25rem 0.25rem 0.25rem 1rem; border-radius: 0.5rem; background: var(--linen); color: #221804 }
.trouble [role=alert] { display: flex; align-items: center; gap: 1rem }
main:has(.trouble) { padding-bottom: 8rem }

/* Side by side, the two napkins have the height that the row and the buttons leave. */
@media (width >= 52rem) {
  .setting { --room: max(20rem, 100dvh - 19rem); row-gap: 0.75rem }
  .setting .plate { justify-self: center; width: min(100%, var(--room)) }
  .music-stand { justify-self: center; width: min(100%, 1.3 * var(--room)) }
}

@media (width < 52rem) {
  .setting { grid-template-columns: minmax(0, 34rem); justify-content: center }
}

/* A phone shows both napkins at once, with their buttons in a rail beside them. */
@media (width < 34rem) {
  main { gap: 0; padding: 0.25rem 0.5rem 1.5rem }
  main > header { gap: 0 }
  main > header > .bar { flex: 1 0 100%; justify-content: space-between; gap: 0 }
  main > header > .bar > button:not(.icon) { padding-inline: 0.5rem }
  h1 { font-size: 1.45rem; line-height: 2.25rem }
  hgroup p { display: none }

  .setting {
    grid-template-columns: minmax(0, max(20.25rem, 56svh - 4.25rem)) 2.75rem;
    gap: 0.125rem 0.375rem;
  }

  .setting section, .setting .stack { display: contents }
  .setting h2 { position: absolute; clip-path: inset(50%) }
  .setting header { grid-column: 1 / -1; order: 1; margin-top: 0.5rem }
  .music-stand { grid-row: 3 }
  .courses { grid-row: 4; margin-block: 0.5rem }

  /* A chip may be far below the opened napkin, so its arrows keep to the foot of the screen. */
  .nudging { --popover-width: calc(100vw - 1rem); inset: auto 0.5rem 0.5rem !important }
  .trouble { bottom: 4.25rem }

  /* At the foot of the screen, a notice would cover the opened napkin. It leaves Undo and Redo clear too. */
  .toasts { --toasts-inset: 0 0 auto auto; max-width: calc(100% - 6rem) }
  .toast { margin-block: 0; font-size: 0.8125rem }
}
