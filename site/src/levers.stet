// Buttons for all that can be tapped on the board, for thumbs, the Tab key and screen readers.
import icons { Icon }
import widgets/shortcuts { KeyCaps }
import ./keyboard
import ./play { Direction }
import ./rules/map { Bridge, City, Pool }
import ./words

pub view Levers() {
  <div class="levers" role="group" aria-label="Levers">
    for bridge in Bridge.all { <Lever bridge={bridge}/> }
    for pool in Pool.all {
      <div class="drops">
        for city in City.all { <DropButton pool={pool} city={city}/> }
      </div>
    }
    <div class="follows">
      <FollowButton direction={:previous} title="Previous"/>
      <FollowButton direction={:next} title="Next"/>
      if play.current.duty is :watch(_) { <FollowUrgentButton/> }
      <DropFollowedButton/>
      <TakeBackButton/>
    </div>
  </div>
}

view Lever(bridge: Bridge) {
  live linked = play.current.town.pair(bridge)

  <button
    class="plain lever"
    class.asked={not @linked.is_settled()}
    aria-label="Swing {bridge.title} Bridge"
    aria-description="{words.bridge_state(play.current.town, bridge, :above)} above"
    disabled={play.phase != :playing}
    on.click={play.tap(bridge)}
  >
    <b>{bridge.title}</b>
    <KeyCaps keys={keyboard.bridge_key(bridge)}/>
    if @linked.is_settled() {
      <span class="lets {@linked.wanted.name}">"{@linked.wanted.title}'s boats"</span>
    } else {
      <span class="lets">"Changing"</span>
    }
    for city in City.all { <Held bridge={bridge} city={city}/> }
  </button>
}

// Whom a bridge is holding up in one city.
view Held(bridge: Bridge, city: City) {
  live count = play.current.town.queue_at(bridge, city)

  <span class="held {city.name}" class.nobody={@count == 0}>"{@count} {city.name}"</span>
}

view DropButton(pool: Pool, city: City) {
  <button
    class="plain {city.name}"
    aria-label="Drop a boat from the {pool.title} {city.name}"
    aria-disabled={play.phase != :playing or play.current.town.first_in_pool(pool, city) is none}
    on.click={play.tap_pool(pool, city)}
  >
    <span class="name">{pool.title}</span>
    <Icon name={if city == :above { icons.waves_arrow_down } else { icons.waves_arrow_up }}/>
    <small>{city.title}</small>
    <KeyCaps keys={keyboard.pool_key(pool, city)}/>
  </button>
}

view FollowButton(direction: Direction, title: Str) {
  <button
    class="plain follow"
    aria-label="Follow the {direction.name} traveler"
    on.click={play.follow_another(direction)}
  >
    {title}
    <KeyCaps keys={keyboard.follow_key(direction)}/>
  </button>
}

view FollowUrgentButton() {
  <button
    class="plain follow"
    aria-label="Follow the most urgent rush order"
    aria-disabled={play.current.most_urgent() is none}
    on.click={play.follow_urgent()}
  >
    "Rush"
    <KeyCaps keys={keyboard.urgent_key}/>
  </button>
}

view DropFollowedButton() {
  <button
    class="plain follow"
    aria-label="Drop the followed boat"
    aria-disabled={play.phase != :playing or not (play.followed is some(boat) and boat.can_drop())}
    on.click={play.tap_followed()}
  >
    "Drop"
    <KeyCaps keys={keyboard.drop_key}/>
  </button>
}

view TakeBackButton() {
  <button
    class="plain follow"
    aria-label="Take back the latest drop"
    aria-disabled={play.phase != :playing or not play.current.can_take_back()}
    on.click={play.take_back()}
  >
    "Take back"
    <KeyCaps keys={keyboard.take_back_key}/>
  </button>
}
