.city.above { --outline: #3b2a25; --horse: #5d3a26; --wagon: #2e6f8e; --hull: #b8402f; --boards: #f3d9a8; --route: #a3195b; }
.city.below { --outline: #14122e; --horse: #f1efff; --wagon: #f08a6c; --hull: #e8e6ff; --boards: #6d5aa8; --route: #ffd479; }

.vehicle .body { transition: translate 0.35s; }

.hull { fill: var(--boards); stroke: var(--hull); stroke-width: 3; }
.keel { fill: var(--outline); stroke: var(--outline); stroke-width: 3; }
.cabin { fill: var(--hull); }
.wake { fill: none; stroke: #fff; stroke-width: 1.8; stroke-linecap: round; stroke-opacity: 0.5; transition: stroke-opacity 0.5s; }
.waiting .wake { stroke-opacity: 0; }

.horse { fill: var(--horse); }
.legs { stroke: var(--horse); stroke-width: 2; stroke-linecap: round; animation: trot 0.2s infinite alternate; }
:is(.waiting, .paused, .finished) .legs { animation: none; }
@keyframes trot { from { transform: skewX(-16deg); } to { transform: skewX(16deg); } }
.wagon { fill: var(--wagon); stroke: var(--outline); stroke-linejoin: round; }
.wheel { fill: #f6e2b8; stroke: var(--outline); stroke-width: 2; }
.spokes { stroke: var(--outline); }

.load { stroke: var(--outline); stroke-width: 0.9; stroke-linejoin: round; }
.lemons { fill: #ffdf2e; }
.tulips { fill: #f2477e; }
.stems { stroke: #2f7d43; stroke-width: 2; }
.timber { fill: #c47b3a; }
.pearls { fill: #fff0fa; }
.lanterns { fill: #ffb23e; }
.ink { fill: #4fe3d0; }

.action text { text-anchor: middle; dominant-baseline: central; font-weight: 700; }
.queue { pointer-events: none; font-size: 19px; fill: #2a2140; }
.queue rect { fill: #fffaf0; stroke: #2a2140; stroke-width: 2; }
.queue.long { fill: #fff; }
.queue.long rect { fill: #cf2b36; stroke: #fff; }

.reach { fill: transparent; }
.reach.droppable { fill: #ffffff38; stroke: #fff; stroke-width: 2; }
.followed .reach { stroke: var(--route); stroke-width: 3; }

.route { fill: none; stroke: var(--route); stroke-width: 5; stroke-linecap: round; pointer-events: none; }
.route polyline { stroke-dasharray: 0 11; }

/* --edge is how near the side of the picture a rush order's middle may be drawn. */
.rush { --edge: 50px; pointer-events: none; font-size: 19px; fill: var(--ink); }
.rush :is(.casing, .diamond) { fill: none; stroke: var(--rush); stroke-width: 4; stroke-linejoin: round; }
.rush .casing { stroke: var(--ink); stroke-width: 8; }
.rush .tag { translate: 0 -33px; }
.rush rect { fill: var(--rush); stroke: var(--ink); stroke-width: 2; }
.rush.low { --rush: #ff8a80; }
.rush.mark .diamond { fill: var(--ink); fill-opacity: 0.6; stroke-dasharray: 9 7; animation: beckon 0.5s infinite alternate; }
.rush.mark .bolt { fill: var(--rush); }
@keyframes beckon { to { scale: 1.15; } }

/* A tap that's meant for a bridge mustn't land on a cart that's crossing it. Boats are beneath it. */
.cart.crossing { pointer-events: none; }

@media (prefers-reduced-motion: reduce) {
  .legs, .surfacing, .surfacing .reach, .rush.mark .diamond { animation: none; }
}
