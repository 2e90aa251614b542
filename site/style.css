@import "stet/look";
@import "./styles/scenery.css";
@import "./styles/board.css";
@import "./styles/traffic.css";
@import "./styles/desk.css";
@import "./styles/menu.css";

@palette { color: #f2b544; gray: cool }

/* The look's grays become the night city's blues. */
.dark { --card: #191d40; --popover: #191d40; --secondary: #303668; --muted: #262b57; --accent: #303668; --border: var(--rule); }

:root {
  --font-heading: "Iowan Old Style", "Palatino Linotype", Palatino, Georgia, "Liberation Serif", serif;
  --ink: #10132b;
  --well: #ffffff0d;
  --rule: #ffffff24;
  --quiet: #b4b9d9;
  --day: #f7c35c;
  --night: #a9b4ff;
  --rush: #7dffb2;
}


/* The board is as large as the window's height allows, with the desk beside it. */
main {
  display: grid;
  grid-template: "board title" auto "board desk" 1fr / minmax(0, calc((100dvh - 1.5rem) * 1100 / 856)) 19rem;
  gap: 0.75rem 1.25rem;
  place-content: center;
  min-height: 100dvh;
  padding: 0.75rem;
  background: radial-gradient(120% 90% at 40% 0, #232a58, var(--ink));
}

h1 { grid-area: title; margin: 0.25rem 0 0; font-size: 1.55rem; font-weight: 400; color: var(--day); }
h2 { font-family: var(--font-heading); font-weight: 400; }
h1 span { color: var(--night); font-style: italic; }

.stage { position: sticky; top: 0.75rem; grid-area: board; align-self: start; border-radius: 14px; overflow: hidden; box-shadow: 0 0 0 1px var(--rule), 0 12px 40px #0008; }
.desk { grid-area: desk; }

@media (orientation: portrait), (max-width: 40rem) {
  main { grid-template: "title" auto "board" auto "desk" 1fr / minmax(0, 1fr); gap: 0.6rem; padding: 0.4rem 0 1rem; }
  h1 { text-align: center; font-size: 1.25rem; }
  .stage { position: relative; top: 0; border-radius: 0; }
  .desk { padding-inline: 0.75rem; }
  .levers { order: -1; }
  .desk .chart { height: 3.5rem; }
}

/* A phone gives up the ends of the outer streets, to show the bridges larger. Both cities
   still have to fit below the title, even if it's on its side. */
@media (max-width: 40rem) {
  .stage { width: min(100%, (100dvh - 3rem) * 1100 / 856 / 1.18); justify-self: center; }
  .stage > svg { width: 118%; max-width: none; margin-left: -9%; }
  .queue > *, .rush .tag { scale: 1.35; }
  .rush { --edge: 138px; }
  .banner button { padding-inline: 0.8rem; font-size: 0.9rem; }
}
