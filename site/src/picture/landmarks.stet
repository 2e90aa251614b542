// The buildings that travelers come from and go to. Each is drawn from the middle of its doorstep.
import ../rules/map { Place }
import ./layout { Point }

pub fn doorstep(place: Place) -> Point {
  layout.center(place.tile) + Point { y: layout.tile_height / 2.0 }
}

pub view Landmarks() {
  <g transform={doorstep(:windmill).translation()}><Windmill/><WaterGate/></g>
  <g transform={doorstep(:clock_tower).translation()}><ClockTower/><WaterGate/></g>
  <g transform={doorstep(:glasshouse).translation()}><Glasshouse/><WaterGate/></g>
  <g transform={doorstep(:market).translation()}><Market/></g>
  <g transform={doorstep(:guildhall).translation()}><Guildhall/></g>
}

// The parts that move. The clock's hand goes round once, and is back at the top for the closing
// bell.
pub view Clockwork(ticks: F64, closing_tick: Int) {
  hub = doorstep(:windmill) + Point { y: -54.0 }
  dial = doorstep(:clock_tower) + Point { y: -44.0 }

  <g transform="{hub.translation()} rotate({(ticks * 1.5).round_to(1)})">
    for quarter in 0..4 {
      <path
        class="sail"
        transform="rotate({quarter * 90})"
        d="M0 0 V-33 h9 V-8 H0 m0 -8 h9 m-9 -8 h9"
      />
    }
  </g>
  <path
    class="hand"
    transform="{dial.translation()} rotate({(360.0 * ticks / F64(closing_tick)).round()})"
    d="M0 1 V-8.5"
  />
}

view WaterGate() {
  <path class="stone" d="M-40 2 V-27 h8 v4 h64 v-4 h8 V2 Z"/>
  <path class="archway" d="M-28 2 a28 19 0 0 1 56 0 Z"/>
}

view Windmill() {
  <path class="wall tint-0" d="M-19 -22 L-11 -54 H11 L19 -22 Z"/>
  <path class="roof" d="M-14 -53 q14 -24 28 0 Z"/>
  <path class="window lit" d="M-3 -36 h6 v9 h-6 Z"/>
}

view ClockTower() {
  <path class="wall tint-1" d="M-17 -22 V-62 H17 V-22 Z"/>
  <path class="copper" d="M-21 -61 Q-6 -68 0 -87 Q6 -68 21 -61 Z"/>
  <circle class="dial" cy="-44" r="12"/>
}

view Glasshouse() {
  <path class="glass" d="M-32 -22 v-10 a32 32 0 0 1 64 0 v10 Z"/>
  <path
    class="glazing"
    d="M0 -22 V-74 M-17 -22 Q-19 -56 0 -64 Q19 -56 17 -22 M-32 -33 H32 M-27 -48 H27"
  />
}

view Market() {
  <path class="wall tint-3" d="M-34 -2 V-46 H34 V-2 Z"/>
  <path class="roof" d="M-37 -45 L-24 -66 H24 L37 -45 Z"/>
  <path class="archway" d="M-15 0 v-16 a15 13 0 0 1 30 0 V0 Z"/>
  <path class="window lit" d="M-28 -22 h8 v12 h-8 Z M20 -22 h8 v12 h-8 Z"/>
  <path class="awning" d="M-35 -36 H35"/>
  <path class="awning stripes" d="M-35 -36 H35"/>
}

view Guildhall() {
  <path class="copper" d="M-19 -58 a19 24 0 0 1 17 -24 l2 -12 l2 12 a19 24 0 0 1 17 24 Z"/>
  <path class="stone" d="M-34 -2 V-50 L0 -66 L34 -50 V-2 Z"/>
  <path class="archway" d="M-15 0 v-16 a15 13 0 0 1 30 0 V0 Z"/>
  <path
    class="window lit"
    d="M-28 -42 h7 v30 h-7 Z M21 -42 h7 v30 h-7 Z M0 -38 a6 6 0 1 1 0.1 0 Z"
  />
}
