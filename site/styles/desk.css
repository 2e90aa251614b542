.desk { display: flex; flex-direction: column; gap: 0.7rem; font-variant-numeric: tabular-nums; }
.desk :is(h2, p, dl, dd, ul), .tally p { margin: 0; }
.desk > header { display: flex; align-items: center; gap: 0.25rem; }
.desk h2 { margin-inline-end: auto; font-size: 1.4rem; }

.progress { display: flex; justify-content: space-between; }
.progress div { display: flex; align-items: baseline; gap: 0.5rem; }
.progress dt { color: var(--quiet); font-size: 0.85rem; }
.progress dd { font-size: 1.1rem; font-weight: 600; }

.tally { display: grid; gap: 0.25rem; padding: 0.5rem 0.8rem; border-radius: 12px; background: linear-gradient(#f7c35c1a 50%, #a9b4ff14 50%); }
.tally .above { color: var(--day); }
.tally .below { color: var(--night); }
.total { display: flex; justify-content: space-between; align-items: baseline; }
.total b { font: 1.25rem var(--font-heading); }
.total strong { font-size: 1.35rem; }
.total small { color: var(--quiet); }
.chart { width: 100%; height: clamp(3rem, 100dvh - 39rem, 8rem); }
.chart path { fill: currentColor; }
.chart line { stroke: #fff8; vector-effect: non-scaling-stroke; }

/* It keeps its height as its words change, so that nothing below it moves. */
.caption { min-height: 2lh; font-size: 0.9rem; }

.goals { display: grid; gap: 0.15rem; padding: 0; list-style: none; color: var(--quiet); font-size: 0.85rem; }
.goals li { display: flex; align-items: center; gap: 0.6rem; margin: 0; }
.stars { display: inline-flex; color: #ffffff40; }
.stars span { display: flex; }
.stars .won { color: var(--day); }
.stars .won svg { fill: currentColor; }
