/* A second finger would start a pinch, and the browser would then cancel both fingers' taps. */
.stage, .levers { touch-action: pan-x pan-y; }

.stage { user-select: none; -webkit-tap-highlight-color: transparent; }
.stage > svg { display: block; width: 100%; }
.action { position: absolute; inset: 0; will-change: transform; }
:is(.playing, .choosing) :is(.bridge, .pool.ready), .vehicle { cursor: pointer; }

/* The Tab key goes to the levers instead, so these only get the focus from a click. */
.action :focus { outline: none; }

.target { fill: transparent; stroke: transparent; stroke-width: 3; }
@media (hover: hover) {
  :is(.playing, .choosing) .bridge:not(.asked):hover .target { fill: #ffffff30; stroke: #ffffffa0; }
}
.bridge.asked .target { fill: #ffb02e40; stroke: #ff9f1c; stroke-dasharray: 9 6; }

.shadow { fill: #0a103040; }
.deck { fill: var(--deck); stroke: var(--wood); stroke-linejoin: round; }
.plank { stroke: var(--wood); opacity: 0.4; }
.girder { stroke: var(--wood); stroke-width: 3.5; }
.chain { stroke: var(--wood); stroke-width: 1.2; }
.frame { fill: none; stroke: var(--wood); stroke-width: 5; stroke-linecap: round; }
.frame.paint { stroke: #fffaf0; stroke-width: 3; }
.weight { fill: var(--wood); stroke: #fffaf0; }

.gate, .buoys { stroke: #fffaf0; stroke-width: 5; stroke-linecap: round; pointer-events: none; }
.gate.red { stroke: #e0383e; stroke-dasharray: 6 4; stroke-linecap: butt; }
.buoys { stroke-dasharray: 0 11; }
.buoys.red { stroke: #e0383e; stroke-dasharray: 0 22; }

.mirror { fill: #dffcff; fill-opacity: 0.2; stroke: #dffcff; stroke-opacity: 0.55; stroke-width: 1.5; transition: fill-opacity 0.3s; }
.pool.ready .mirror { fill-opacity: 0.38; stroke-opacity: 1; }
.glint { stroke: #fff; stroke-width: 3; stroke-linecap: round; opacity: 0.3; }

.splash { fill: none; stroke: #fff; stroke-width: 3; pointer-events: none; animation: spread 0.9s ease-out forwards; }
@keyframes spread { from { scale: 0.3; } to { scale: 1.4; opacity: 0; } }

/* A dropped boat starts as its own reflection, and turns over through the waterline. */
.surfacing { transform-origin: 0 50%; animation: turn-over 0.45s ease-in-out; }
@keyframes turn-over { from { scale: 1 -1; } from, to { pointer-events: none; } }

/* It passes over bridges on the way, so until it lands it takes no taps and shows no ring. */
.surfacing .reach { animation: unseen 0.45s; }
@keyframes unseen { from, to { fill-opacity: 0; stroke-opacity: 0; } }

.key-hint { fill: #fff; font-size: 13px; pointer-events: none; }
.key-hint rect { fill: #1d2148d0; stroke: #ffffff70; }
@media (pointer: coarse), (max-width: 40rem) {
  .key-hint, .levers .shortcut { display: none; }
}
