.desk { display: flex; flex-direction: column; gap: 0.7rem; font-variant-numeric: tabular-nums; }
.desk:has(.levers) { gap: 0.45rem; }
.desk :is(h2, p, dl, dd, ul), .tally p { margin: 0; }
.desk > header { display: flex; align-items: center; gap: 0.25rem; }
.desk h2 { margin-inline-end: auto; font-size: 1.4rem; }

.progress { display: flex; justify-content: space-between; }
.progress div { display: flex; align-items: baseline; gap: 0.5rem; }
.progress dt { color: var(--quiet); font-size: 0.85rem; }
.progress dd { font-size: 1.1rem; font-weight: 600; }

.tally { display: grid; gap: 0.25rem; padding: 0.5rem 0.8rem; border-radius: 12px; background: linear-gradient(#f7c35c1a 50%, #a9b4ff14 50%); }
.tally .above { color: var(--day); }
.tally .below { color: var(--night); }
.total { display: flex; justify-content: space-between; align-items: baseline; }
.total b { font: 1.25rem var(--font-heading); }
.total strong { font-size: 1.35rem; }
.total small { color: var(--quiet); }
.chart { width: 100%; height: clamp(3rem, 100dvh - 42.5rem, 8rem); }
.chart path { fill: currentColor; }
.chart line { stroke: #fff8; vector-effect: non-scaling-stroke; }

/* It keeps its height as its words change, so that nothing below it moves. */
.caption { min-height: 2lh; font-size: 0.9rem; }

.counts { display: grid; grid-template-columns: repeat(4, auto); gap: 0.25rem; }
.counts div { display: grid; align-content: space-between; padding: 0.15rem 0.2rem; border-radius: 8px; background: var(--well); text-align: center; }
.counts dt { color: var(--quiet); font-size: 0.7rem; line-height: 1.2; }
.counts dd { font-weight: 600; line-height: 1.25; white-space: nowrap; }
.counts .near { background: #cf2b36; --quiet: #fff; }

/* Like the caption, it keeps its height. */
.announcement { display: grid; align-items: center; min-height: calc(2lh + 0.4rem); padding: 0.2rem 0.5rem; border-radius: 8px; background: var(--well); font-size: 0.82rem; line-height: 1.25; }
.announcement.due { background: var(--rush); color: var(--ink); }
.announcement:not(.due)::before { content: "Rush orders are announced here." / ""; color: var(--quiet); }

.goals { display: grid; gap: 0.15rem; padding: 0; list-style: none; color: var(--quiet); font-size: 0.85rem; }
.goals li { display: flex; align-items: center; gap: 0.6rem; margin: 0; }
.stars { display: inline-flex; color: #ffffff40; }
.stars span { display: flex; }
.stars .won { color: var(--day); }
.stars .won svg { fill: currentColor; }
.stars .gone { color: #ff8a80; }

.levers { display: grid; grid-template-columns: repeat(3, minmax(0, 1fr)); gap: 0.35rem; }
.levers button { border: 1px solid var(--rule); border-radius: 9px; background: var(--well); }
.levers button:hover { border-color: var(--quiet); }
.levers kbd { min-width: 0; padding: 0; border: 0; background: none; box-shadow: none; color: var(--quiet); }
.levers .above { --tone: var(--day); }
.levers .below { --tone: var(--night); }
.lever { display: grid; grid-template-columns: 1fr auto; gap: 2px; padding: 0.3rem 0.45rem 0.45rem; text-align: start; }
.lever b { font: 1.05rem var(--font-heading); }
.levers .lever.asked { border: 1px dashed #ff9f1c; background: #ff9f1c26; }
.lets { grid-column: 1 / -1; color: var(--tone, #ff9f1c); font-size: 0.76rem; line-height: 1.2; white-space: nowrap; }
.held { grid-column: 1 / -1; padding-inline: 0.3rem; border-radius: 4px; background: var(--tone); color: var(--ink); font-size: 0.8rem; line-height: 1.35; }
.held.nobody { background: var(--well); color: var(--quiet); }
.drops { display: grid; gap: 0.2rem; }
.drops button { display: grid; grid-template: "icon name name" "icon city key" / auto 1fr auto; align-items: center; gap: 0 0.25rem; min-height: 0; padding: 0.1rem 0.3rem; color: var(--tone); line-height: 1.15; text-align: start; white-space: nowrap; }
.drops svg { grid-area: icon; }
.drops .name { grid-area: name; font-size: 0.75rem; }
.drops small { grid-area: city; color: var(--quiet); font-size: 0.68rem; }
.drops .shortcut { grid-area: key; }
:is(.drops, .follow) kbd { height: auto; line-height: 1; }
.follows { display: flex; grid-column: 1 / -1; gap: inherit; }

/* Each key goes below its name, so that a watch's five buttons fit in one row. */
.follow { display: flex; flex: auto; flex-direction: column; align-items: center; justify-content: center; gap: 0.1rem; min-height: 2.2rem; padding: 0; font-size: 0.8rem; line-height: 1.15; }
.levers button[aria-disabled="true"] { opacity: 0.55; }
.drops button[aria-disabled="false"] { border-color: var(--tone); }
