.stage { position: relative; user-select: none; touch-action: manipulation; -webkit-tap-highlight-color: transparent; }
.stage > svg { display: block; width: 100%; }
.action { position: absolute; inset: 0; will-change: transform; }
.action [role="button"] { cursor: pointer; }

.target { fill: transparent; stroke: transparent; stroke-width: 3; }
@media (hover: hover) {
  .bridge:hover .target { fill: #ffffff30; stroke: #ffffffa0; }
}
.bridge.asked .target { fill: #ffb02e40; stroke: #ff9f1c; stroke-dasharray: 9 6; }

.shadow { fill: #0a103040; }
.deck { fill: var(--deck); stroke: var(--wood); stroke-linejoin: round; }
.plank { stroke: var(--wood); opacity: 0.4; }
.girder { stroke: var(--wood); stroke-width: 3.5; }
.chain { stroke: var(--wood); stroke-width: 1.2; }
.frame { fill: none; stroke: var(--wood); stroke-width: 5; stroke-linecap: round; }
.frame.paint { stroke: #fffaf0; stroke-width: 3; }
.weight { fill: var(--wood); stroke: #fffaf0; }
.barrier { stroke: #fffaf0; stroke-width: 4.5; stroke-linecap: round; }
.barrier-stripes { stroke: #e0383e; stroke-width: 4.5; stroke-dasharray: 6 4; }
