// The rush orders on the board. They're drawn over both cities, and the right way up in each.
import ./picture/layout { Point }
import ./picture/pose { middle_of }
import ./play
import ./rules/timing { ticks_per_second }
import ./rules/traveler { Traveler }
import ./words

// It leaves room for the ring of a boat that can be dropped.
const diamond = "M0 -42 L42 0 L0 42 L-42 0 Z"
const bolt = "M2 -10 L-6 2 H-1 L-2 10 L6 -2 H1 Z"

pub view RushOrders() {
  if play.current.announced() is some(next) {
    origin = next.errand.origin

    <g
      class="rush mark"
      role="img"
      aria-label="A rush order will appear at {origin.title} {next.city.name}"
    >
      <InSight position={layout.center(origin.tile).seen_in(next.city)}>
        <path class="diamond" d={diamond}/>
        <path class="bolt" d={bolt} transform="scale(2.2)"/>
      </InSight>
    </g>
  }
  for mover in play.current.town.travelers key mover.id {
    if play.current.orders.ticks_left(mover.id) is some(left) {
      <FreshOrder mover={mover} ticks_left={left}/>
    }
  }
}

view FreshOrder(mover: Traveler, ticks_left: Int) {
  // One that's waiting stays put between ticks, so its place needn't be found again at each frame.
  live between_ticks = if mover.is_waiting() { 0.0 } else { play.between_ticks }
  live middle = middle_of(mover, play.current.town.travelers, @between_ticks)

  <g
    class="rush order"
    class.low={ticks_left < ticks_per_second}
    role="img"
    aria-label="A rush order {mover.city.name}, with {words.tenths(ticks_left)} left"
  >
    <InSight position={@middle}>
      <path class="casing" d={diamond}/>
      <path class="diamond" d={diamond}/>
      <g class="tag">
        <rect x="-38" y="-27" width="76" height="27" rx="4"/>
        <path class="bolt" d={bolt} transform="translate(-27 -13.5)"/>
        <text x="8" y="-13">{words.tenths(ticks_left)}</text>
      </g>
    </InSight>
  </g>
}

// Some places are out of sight, and more are on a phone. What's there is shown at the board's edge.
view InSight(position: Point, children: view()) {
  (x, y) = (position.x.round_to(1), position.y.round_to(1))

  <g style.translate="clamp(var(--edge), {x}px, {layout.width}px - var(--edge)) {y}px">
    children()
  </g>
}
