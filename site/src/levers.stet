// Buttons for all that can be tapped on the board, for thumbs, the Tab key and screen readers.
import icons { Icon }
import widgets/shortcuts { KeyCaps }
import ./keyboard
import ./play { Direction }
import ./rules/map { Bridge, City, Pool }
import ./taps { Control }
import ./words

pub view Levers() {
  <div class="levers" role="group" aria-label="Levers">
    for bridge in Bridge.all { <Lever bridge={bridge}/> }
    for pool in Pool.all {
      <div class="drops">
        for city in City.all { <DropButton pool={pool} city={city}/> }
      </div>
    }
    <div class="follows">
      <FollowButton direction={:previous} title="Previous"/>
      <FollowButton direction={:next} title="Next"/>
      if play.current.duty is :watch(_) { <FollowUrgentButton/> }
      <DropFollowedButton/>
      <TakeBackButton/>
    </div>
  </div>
}

view Lever(bridge: Bridge) {
  live linked = play.current.town.pair(bridge)

  <Control
    class="plain lever"
    class.asked={not @linked.is_settled()}
    aria-label="Swing {bridge.title} Bridge"
    aria-description="{words.bridge_state(play.current.town, bridge, :above)} above"
    disabled={play.phase != :playing}
    request={:swing(bridge)}
  >
    <b>{bridge.title}</b>
    <KeyCaps keys={keyboard.bridge_key(bridge)}/>
    if @linked.is_settled() {
      <span class="lets {@linked.wanted.name}">"{@linked.wanted.title}'s boats"</span>
    } else {
      <span class="lets">"Changing"</span>
    }
    for city in City.all { <Held bridge={bridge} city={city}/> }
  </Control>
}

// Whom a bridge is holding up in one city.
view Held(bridge: Bridge, city: City) {
  live count = play.current.town.queue_at(bridge, city)

  <span class="held {city.name}" class.nobody={@count == 0}>"{@count} {city.name}"</span>
}

view DropButton(pool: Pool, city: City) {
  <Control
    class="plain {city.name}"
    aria-label="Drop a boat from the {pool.title} {city.name}"
    aria-disabled={play.phase != :playing or play.current.town.first_in_pool(pool, city) is none}
    request={:drop_from(pool, city)}
  >
    <span class="name">{pool.title}</span>
    <Icon name={if city == :above { icons.waves_arrow_down } else { icons.waves_arrow_up }}/>
    <small>{city.title}</small>
    <KeyCaps keys={keyboard.pool_key(pool, city)}/>
  </Control>
}

view FollowButton(direction: Direction, title: Str) {
  <Control
    class="plain follow"
    aria-label="Follow the {direction.name} traveler"
    request={:follow_another(direction)}
  >
    {title}
    <KeyCaps keys={keyboard.follow_key(direction)}/>
  </Control>
}

view FollowUrgentButton() {
  <Control
    class="plain follow"
    aria-label="Follow the most urgent rush order"
    aria-disabled={play.current.most_urgent() is none}
    request={:follow_urgent}
  >
    "Rush"
    <KeyCaps keys={keyboard.urgent_key}/>
  </Control>
}

// A press is for the boat that's followed then, whoever is by the time that it's let go.
view DropFollowedButton() {
  <Control
    class="plain follow"
    aria-label="Drop the followed boat"
    aria-disabled={play.phase != :playing or not (play.followed is some(boat) and boat.can_drop())}
    request={if play.followed is some(mover) { :follow_and_drop(mover.id) } else { :drop_followed }}
  >
    "Drop"
    <KeyCaps keys={keyboard.drop_key}/>
  </Control>
}

view TakeBackButton() {
  <Control
    class="plain follow"
    aria-label="Take back the latest drop"
    aria-disabled={play.phase != :playing or not play.current.can_take_back()}
    request={:take_back}
  >
    "Take back"
    <KeyCaps keys={keyboard.take_back_key}/>
  </Control>
}
