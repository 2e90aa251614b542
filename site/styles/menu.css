.lede { font: 1.1rem/1.35 var(--font-heading); }
.day { color: var(--day); }
.night { color: var(--night); }

.how { display: grid; gap: 0.5rem; padding: 0; list-style: none; color: var(--quiet); font-size: 0.9rem; line-height: 1.35; }
.how li { display: flex; align-items: center; gap: 0.75rem; margin: 0; }
.how svg { flex: none; width: 1.3rem; height: 1.3rem; color: var(--night); }
.how b { color: var(--foreground); }

.shifts { display: grid; gap: 0.4rem; }
.shifts button { position: relative; display: grid; justify-content: start; gap: 0; padding: 0.5rem 0.8rem; border: 1px solid var(--rule); border-radius: 10px; background: var(--well); text-align: start; }
.shifts button:hover { border-color: var(--day); }
:is(.shifts, .watch) b { font: 1.15rem var(--font-heading); }
:is(.shifts, .watch) small { color: var(--quiet); }
.best { position: absolute; top: 0.6rem; right: 0.7rem; display: flex; align-items: center; gap: 0.4rem; }

.watch { position: relative; display: grid; grid-template-columns: 1fr auto; gap: 0.2rem 0.5rem; padding: 0.5rem 0.8rem 0.6rem; border: 1px solid var(--rush); border-radius: 10px; background: var(--well); }
.watch > :is(b, small, p) { grid-column: 1 / -1; }
.watch label { display: flex; align-items: center; gap: 0.5rem; white-space: nowrap; }
.watch input { min-width: 0; }
.watch p { font-size: 0.85rem; }
.best-watch { color: var(--rush); }

.banner { position: absolute; top: 50%; left: 50%; translate: -50% -50%; display: flex; gap: 0.4rem; width: max-content; padding: 0.4rem; border-radius: 2rem; background: #10132bb0; }
.banner button { min-height: 2.6rem; padding-inline: 1.1rem; border-radius: 2rem; font-size: 1rem; }

.verdict { width: min(30rem, 100vw - 1rem); max-width: none; border: 1px solid var(--rule); border-radius: 18px; }
.verdict hgroup { display: grid; justify-items: center; gap: 0.4rem; text-align: center; }
.verdict hgroup > * { margin: 0; }
.verdict hgroup p { color: var(--quiet); }
.verdict h2 { font-size: 1.5rem; }
.score strong { color: var(--rush); font: 2rem var(--font-heading); }
.verdict .stars svg { width: 2.6rem; height: 2.6rem; stroke-width: 1.2; }
.verdict .chart { height: clamp(3rem, 100dvh - 34rem, 7rem); }

/* Otherwise a short window would scroll past the result, to show the button that has the focus. */
.verdict footer { position: sticky; bottom: 0; background: var(--popover); box-shadow: 0 1rem 0 1.5rem var(--popover); }
