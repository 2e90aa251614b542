/* The cities share their drawings, and differ only in these colors. */
.city.above {
  --zenith: #8fcfdc; --horizon: #ffe9bd; --skyline: #e9c9a6; --sun: #fff6d6;
  --water: #4aa9b4; --land: #b9c58a; --street: #f3e3c1; --quay: #a98a68; --stone: #efe0c4;
  --roof: #8c4a3c; --trim: #fff6e2; --window: #45404f; --lit: #566478; --archway: #3a3546;
  --leaves: #5c9160; --bright-leaves: #7fb06e; --copper: #4e9c8b; --glass: #bfe9e4;
  --wood: #7a4f33; --deck: #c98f55; --lamplight: transparent;
  --tint-0: #d9694f; --tint-1: #eab35a; --tint-2: #6f9bb0;
  --tint-3: #f0d3a8; --tint-4: #b5574f; --tint-5: #e59a86;
}

.city.below {
  --zenith: #0d1030; --horizon: #43397d; --skyline: #2a2860; --sun: #e6e9ff;
  --water: #1c3c80; --land: #272b55; --street: #565a92; --quay: #1c1c42; --stone: #6668a3;
  --roof: #181838; --trim: #8488c8; --window: #1b1b3e; --lit: #ffd479; --archway: #0f0f28;
  --leaves: #22505f; --bright-leaves: #2f6b72; --copper: #2f7480; --glass: #5fb5bd;
  --wood: #2c2348; --deck: #a081ad; --lamplight: #ffd47924;
  --tint-0: #5a3a74; --tint-1: #55508f; --tint-2: #34487f;
  --tint-3: #4b4585; --tint-4: #472f66; --tint-5: #664a86;
}

.above .sky { fill: url(#sky-above); }
.below .sky { fill: url(#sky-below); }
.above .harbor { fill: url(#harbor-above); }
.below .harbor { fill: url(#harbor-below); }
.zenith { stop-color: var(--zenith); }
.horizon { stop-color: var(--horizon); }
.shallows { stop-color: var(--water); }
.deeps { stop-color: #2f6f9a; }
.sun { fill: var(--sun); }
.halo { fill: var(--sun); opacity: 0.3; }
.below .halo { opacity: 0.08; }
.cloud { fill: #fff; opacity: 0.75; }
.skyline { fill: var(--skyline); }

.water { fill: var(--water); }
.land { fill: var(--land); }
.land, .basin { stroke: var(--quay); stroke-width: 2.5; }
.quay { fill: var(--quay); }
.masonry { stroke: var(--street); stroke-width: 4; stroke-dasharray: 14 4; opacity: 0.25; }
.street { stroke-width: 38; }
.above .street { stroke: url(#cobbles-above); }
.below .street { stroke: url(#cobbles-below); }
.paving { fill: var(--street); }
.cobble { stroke: var(--quay); stroke-width: 2.5; stroke-linecap: round; opacity: 0.14; }
.ripple { stroke: #fff; stroke-width: 1.5; stroke-linecap: round; opacity: 0.16; }
.waterline { stroke: #dff6ff; stroke-width: 1.5; opacity: 0.6; }

.tint-0 { --wall: var(--tint-0); }
.tint-1 { --wall: var(--tint-1); }
.tint-2 { --wall: var(--tint-2); }
.tint-3 { --wall: var(--tint-3); }
.tint-4 { --wall: var(--tint-4); }
.tint-5 { --wall: var(--tint-5); }
.wall { fill: var(--wall); stroke: var(--trim); stroke-width: 1; stroke-linejoin: round; }
.roof { fill: var(--roof); }
.window { fill: var(--window); }
.window.lit { fill: var(--lit); }

.stone { fill: var(--stone); stroke: var(--quay); stroke-linejoin: round; }
.archway { fill: var(--archway); }
.copper { fill: var(--copper); }
.dial { fill: #fff6dc; stroke: var(--roof); stroke-width: 2; }
.hand { stroke: var(--roof); stroke-width: 2.5; stroke-linecap: round; }
.sail { fill: var(--trim); stroke: var(--wood); stroke-width: 1.3; }
.glass { fill: var(--glass); }
.glazing { fill: none; }
.glass, .glazing { stroke: var(--copper); stroke-width: 1.8; }
.awning { stroke: var(--trim); stroke-width: 9; }
.awning.stripes { stroke: var(--tint-0); stroke-dasharray: 6.36; }

.trunk { stroke: var(--wood); stroke-width: 2.5; }
.leaves { fill: var(--leaves); }
.leaves.bright { fill: var(--bright-leaves); }
.lamp { fill: #ffe7a8; stroke: var(--wood); }
.lamplight { fill: var(--lamplight); }
.below .lamp-gleam { stroke: #ffd47980; stroke-width: 2; stroke-linecap: round; }
