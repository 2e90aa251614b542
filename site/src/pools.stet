// The patches of still water.
import ./picture/layout
import ./play
import ./rules/map { City, Pool }
import ./taps { BoardButton }

pub view PoolButton(pool: Pool, city: City) {
  live has_boat = play.current.town.first_in_pool(pool, city) is not none

  // A harbor pool is three tiles wide, and ends at the waterline, where it joins its reflection.
  outline = if pool == :basin {
    "M-50 0 a50 39 0 0 1 100 0 a50 39 0 0 1 -100 0"
  } else {
    "M-66 32 V2 a66 40 0 0 1 132 0 V32"
  }

  <BoardButton
    target={:pool(pool, city)}
    class="pool"
    class.ready={@has_boat}
    transform={layout.center(pool.middle).translation()}
    aria-label="{pool.title} {city.name}"
  >
    <path class="mirror" d={outline}/>
    <path class="glint" d="M-30 8 l22 -26 M-20 12 l12 -14 M16 18 l14 -16"/>
  </BoardButton>
}

// Rings spread in both cities from where a boat went through.
pub view Splashes() {
  for splash in play.splashes key splash.number {
    <g transform={splash.position.translation()}>
      <ellipse class="splash" rx="46" ry="34"/>
      <ellipse class="splash" rx="28" ry="20"/>
    </g>
  }
}
