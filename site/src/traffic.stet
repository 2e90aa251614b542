// The travelers on the board, and the count of those who wait at each bridge.
import ./hits { reach }
import ./picture/layout { Point }
import ./picture/pose { pose_of, pulled_over }
import ./picture/vehicles { Boat, Cart }
import ./play
import ./rules/map { Bridge, City, Mode }
import ./rules/traveler { Traveler }
import ./taps

const long_queue = 4

pub view Traffic(city: City, mode: Mode) {
  // Carts nearer the waterline are drawn later, so that they pass in front. Boats keep their order.
  live in_sight = play.current.town.travelers
    .filter(it => it.city == city and it.mode() == mode and it.has_set_out())
    .sorted_by(it => if mode == :cart {
      pose_of(it, 0.0).position.y.to_int_clamped(0, 1000)
    } else {
      0
    })

  for mover in @in_sight key mover.id {
    <g class.surfacing={play.splashes.any(splash => splash.boat_id == mover.id)}>
      <Vehicle mover={mover}/>
    </g>
  }
}

// It isn't a button, and never has the focus. But a browser draws a finger to whatever is near that
// hears clicks, so this has to hear them too.
view Vehicle(mover: Traveler) {
  live placed = pose_of(mover, play.between_ticks)
  live aside = pulled_over(mover, play.current.town.travelers)

  <g
    class="vehicle {mover.mode().name}"
    class.crossing={mover.is_at_a_bridge()}
    class.followed={play.followed?.id == mover.id}
    class.waiting={mover.is_waiting()}
    transform={@placed.position.translation()}
    opacity={@placed.opacity.round_to(2)}
    role="presentation"
    on.pointerdown={taps.press(event, :traveler(mover.id))}
    on.click={taps.click(event, :traveler(mover.id))}
  >
    // The body glides aside, but the ring is always just where a tap finds it.
    <circle class="reach" class.droppable={mover.can_drop()} cx={@aside.x} cy={@aside.y} r={reach}/>
    <g class="body" style.translate="{@aside.x}px {@aside.y}px">
      match mover.mode() {
        :cart => <Cart cargo={mover.errand.cargo} heading={@placed.heading}/>
        :boat => <Boat cargo={mover.errand.cargo} degrees={@placed.degrees()}/>
      }
    </g>
  </g>
}

pub view FollowedRoute(city: City) {
  if play.followed is some(mover) and mover.city == city {
    points = mover.route.rest().map(layout.center).map(point => "{point.x},{point.y}")
    goal = layout.center(mover.route.goal)

    <g class="route">
      <polyline points={points.join(" ")}/>
      // Some goals are just out of sight.
      <circle cx={goal.x.clamp(10.0, layout.width - 10.0)} cy={goal.y} r="8"/>
    </g>
  }
}

pub view QueueBadge(bridge: Bridge, city: City) {
  live count = play.current.town.queue_at(bridge, city)
  live position = (layout.center(bridge.tile) + Point { x: 76.0, y: -56.0 }).seen_in(city)

  if @count > 0 {
    <g
      class="queue"
      class.long={@count >= long_queue}
      transform={@position.translation()}
      role="img"
      aria-label="{@count} waiting at {bridge.title} Bridge {city.name}"
    >
      <rect x="-26" y="-14" width="52" height="28" rx="14"/>
      <path d="M-17 -7 h10 l-10 14 h10 Z"/>
      <text x="9">"{@count}"</text>
    </g>
  }
}
