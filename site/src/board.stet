// The picture that's played on: the scenery, and over it all that moves or can be tapped.
import ./keyboard
import ./picture/drawbridge { Drawbridge }
import ./picture/landmarks { Clockwork }
import ./picture/layout { Point }
import ./picture/scenery { Scenery }
import ./play
import ./pools { PoolButton, Splashes }
import ./rules/map { Bridge, City, Pool }
import ./rush { RushOrders }
import ./taps { BoardButton }
import ./traffic { FollowedRoute, QueueBadge, Traffic }
import ./words

// `children` is laid over the harbor.
pub view Board(children: view()) {
  <div class="stage {play.phase.name}">
    <Scenery/>
    <svg
      class="action"
      viewBox="0 0 {layout.width} {layout.height}"
      role="group"
      aria-label="The two cities"
    >
      for city in City.all {
        <g class="city {city.name}" transform={layout.flip_for(city)}>
          <Clockwork
            ticks={F64(play.current.ticks) + play.between_ticks}
            closing_tick={play.current.duty.closing_tick()}
          />
          for pool in Pool.all { <PoolButton pool={pool} city={city}/> }
          <Splashes/>
          <FollowedRoute city={city}/>
          <Traffic city={city} mode={:boat}/>
          for bridge in Bridge.all { <BridgeButton bridge={bridge} city={city}/> }
          <Traffic city={city} mode={:cart}/>
        </g>
        if play.phase != :choosing { <KeyHints city={city}/> }
        for bridge in Bridge.all { <QueueBadge bridge={bridge} city={city}/> }
      }
      <RushOrders/>
    </svg>
    children()
  </div>
}

view BridgeButton(bridge: Bridge, city: City) {
  live linked = play.current.town.pair(bridge)
  live state: Text = words.bridge_state(play.current.town, bridge, city)

  <BoardButton
    target={:bridge(bridge)}
    class="bridge"
    class.asked={not @linked.is_settled()}
    transform={layout.center(bridge.tile).translation()}
    aria-label="{bridge.title} Bridge {city.name}"
    aria-description={@state}
  >
    <rect class="target" x="-52" y="-36" width="104" height="72" rx="22"/>
    <Drawbridge linked={@linked} city={city}/>
  </BoardButton>
}

view KeyHints(city: City) {
  for bridge in Bridge.all {
    position = layout.center(bridge.tile) + Point { x: -52.0, y: 33.0 }
    <KeyHint letter={keyboard.bridge_key(bridge)} position={position.seen_in(city)}/>
  }
  for pool in Pool.all {
    if play.current.town.first_in_pool(pool, city) is none { continue }
    position = layout.center(pool.middle) + Point { x: 62.0, y: -28.0 }
    <KeyHint letter={keyboard.pool_key(pool, city)} position={position.seen_in(city)}/>
  }
}

view KeyHint(letter: Str, position: Point) {
  <g class="key-hint" transform={position.translation()} aria-hidden="true">
    <rect x="-10" y="-10" width="20" height="20" rx="5"/>
    <text>{letter.upper_ascii()}</text>
  </g>
}
