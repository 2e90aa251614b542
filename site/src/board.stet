// The picture that's played on: the scenery, and over it all that moves or can be tapped.
import ./picture/drawbridge { Drawbridge }
import ./picture/layout
import ./picture/scenery { Scenery }
import ./play
import ./pools { PoolButton, Splashes }
import ./rules/map { Bridge, City, Pool }
import ./traffic { FollowedRoute, QueueBadge, Traffic }
import ./words

// `children` is laid over the harbor.
pub view Board(children: view()) {
  <div class="stage {play.phase.name}">
    <Scenery/>
    <svg
      class="action"
      viewBox="0 0 {layout.width} {layout.height}"
      role="group"
      aria-label="The two cities"
    >
      for city in City.all {
        <g class="city {city.name}" transform={layout.flip_for(city)}>
          for pool in Pool.all { <PoolButton pool={pool} city={city}/> }
          <Splashes/>
          <FollowedRoute city={city}/>
          <Traffic city={city} mode={:boat}/>
          for bridge in Bridge.all { <BridgeButton bridge={bridge} city={city}/> }
          <Traffic city={city} mode={:cart}/>
        </g>
        for bridge in Bridge.all { <QueueBadge bridge={bridge} city={city}/> }
      }
    </svg>
    children()
  </div>
}

view BridgeButton(bridge: Bridge, city: City) {
  live linked = play.current.town.pair(bridge)
  live state: Text = words.bridge_state(play.current.town, bridge, city)

  <g
    class="bridge"
    class.asked={not @linked.is_settled()}
    transform={layout.center(bridge.tile).translation()}
    role="button"
    aria-label="{bridge.title} Bridge {city.name}"
    aria-description={@state}
    on.click={play.tap(bridge)}
  >
    <rect class="target" x="-52" y="-36" width="104" height="72" rx="22"/>
    <Drawbridge linked={@linked} city={city}/>
  </g>
}
