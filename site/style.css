@import "stet/look";
@import "./styles/scenery.css";
@import "./styles/board.css";
@import "./styles/traffic.css";
@import "./styles/desk.css";
@import "./styles/menu.css";

@palette { color: #f2b544; gray: cool }

/* The look's grays become the night city's blues. */
.dark { --card: #191d40; --popover: #191d40; --secondary: #303668; --muted: #262b57; --accent: #303668; --border: var(--rule); }

:root {
  --font-heading: "Iowan Old Style", "Palatino Linotype", Palatino, Georgia, "Liberation Serif", serif;
  --ink: #10132b;
  --well: #ffffff0d;
  --rule: #ffffff24;
  --quiet: #b4b9d9;
  --day: #f7c35c;
  --night: #a9b4ff;
  --rush: #7dffb2;
}


/* The board is as large as the window's height allows, with the desk beside it. */
main {
  display: grid;
  grid-template: "board title" auto "board desk" 1fr / minmax(0, calc((100dvh - 1.5rem) * 1100 / 856)) 19rem;
  gap: 0.75rem 1.25rem;
  place-content: center;
  min-height: 100dvh;
  padding: 0.75rem;
  background: radial-gradient(120% 90% at 40% 0, #232a58, var(--ink));
}

h1 { grid-area: title; margin: 0.25rem 0 0; font-size: 1.55rem; font-weight: 400; color: var(--day); }
h2 { font-family: var(--font-heading); font-weight: 400; }
h1 span { color: var(--night); font-style: italic; }

.stage { position: sticky; top: 0.75rem; grid-area: board; align-self: start; border-radius: 14px; overflow: hidden; box-shadow: 0 0 0 1px var(--rule), 0 12px 40px #0008; }
.desk { grid-area: desk; }

@media (orientation: portrait), (max-width: 40rem) {
  main { grid-template: "title" auto "board" auto "desk" 1fr / minmax(0, 1fr); gap: 0.6rem; padding: 0.4rem 0 1rem; }
  h1 { text-align: center; font-size: 1.25rem; }
  .stage { position: relative; top: 0; border-radius: 0; box-shadow: none; }
  .desk { padding-inline: 0.75rem; }

  /* All that's needed in play has to fit below the board, with what's most pressing nearest. */
  .desk:has(.levers) { display: grid; grid-template-columns: 1fr auto; align-content: start; gap: 0.3rem 0.5rem; }
  .desk:has(.levers) > :not(header, .progress) { grid-column: 1 / -1; }
  .announcement { order: -4; }
  .counts { order: -3; }
  .levers { order: -2; }
  .desk .tally { order: -1; grid-template-columns: minmax(13rem, max-content) minmax(0, 1fr); gap: 0 0.6rem; padding-block: 0.15rem; }
  .desk .total { line-height: 1.25; }
  .desk .chart { grid-area: 1 / 2 / 3; height: 3.2rem; }
  .desk > header h2 { margin-inline-end: 0; font-size: 1.15rem; }
  .progress { gap: 0.9rem; line-height: 1.15; }
  .progress div { flex-direction: column; align-items: end; gap: 0; }
  .lever { grid-template-columns: 1fr 1fr; padding-block: 0.2rem 0.3rem; line-height: 1.15; }
  .lever .shortcut { justify-self: end; }
  .held { grid-column: auto; padding-inline: 0; font-size: min(0.72rem, 3vw); text-align: center; white-space: nowrap; }
}

/* A pool's two buttons go side by side to save height, if their names fit. */
@media (23rem <= width <= 40rem) {
  .drops { grid-template-columns: 1fr 1fr; }
  .drops button { grid-template: "name name name" "icon city key" / auto auto auto; place-content: center; gap: 0.1rem; min-height: 2.4rem; padding: 0; }
  .drops button :is(.name, small) { font-size: 0.64rem; text-align: center; white-space: normal; }
  .drops svg { width: 0.8rem; height: 0.8rem; }
}

/* On a phone, the desk needs the title's room. */
@media (orientation: portrait) and (max-height: 53rem) {
  main:has(.levers) { row-gap: 0; }
  main:has(.levers) h1 { position: absolute; clip-path: inset(50%); }
  main:has(.levers) .desk { padding-top: 0.3rem; }
}

/* A phone gives up the ends of the outer streets, to show the bridges larger. Both cities
   still have to fit below the title, even if it's on its side. */
@media (max-width: 40rem) {
  .stage { width: min(100%, (100dvh - 3rem) * 1100 / 856 / 1.18); justify-self: center; }
  .stage > svg { width: 118%; max-width: none; margin-left: -9%; }
  .queue > *, .rush .tag { scale: 1.35; }
  .rush { --edge: 138px; }
  .banner button { padding-inline: 0.8rem; font-size: 0.9rem; }
}
