// The keeper's desk, beside the board.
import icons { Icon }
import ./levers { Levers }
import ./play
import ./rules/map { City }
import ./rules/shift { Shift }
import ./rules/watch { spoiled_limit, waiting_limit }
import ./tally { Tally }
import ./words

pub view Panel() {
  <header>
    <h2>{play.current.duty.title()}</h2>
    <button
      class="ghost icon"
      aria-label="Pause"
      aria-pressed={play.phase == :paused}
      on.click={play.toggle_pause()}
    >
      <Icon name={icons.pause}/>
    </button>
  </header>
  <dl class="progress">
    <div><dt>"Closing bell"</dt><dd>{words.clock(play.current.seconds_left())}</dd></div>
    <div><dt>"Home"</dt><dd>"{play.current.town.delivered} of {play.current.expected()}"</dd></div>
  </dl>
  <Tally played={play.current}/>
  match play.current.duty {
    :shift(chosen) => <Goals chosen={chosen}/>
    :watch(_) => {
      <WatchCounts/>
      <Announcement/>
    }
  }
  <p class="caption" role="status">
    if play.followed is some(mover) {
      if play.current.orders.ticks_left(mover.id) is not none { "Rush order. " }
      {words.errand(mover)}
    } else {
      {words.advice(play.current.town)}
    }
  </p>
  <Levers/>
}

view WatchCounts() {
  <dl class="counts">
    <div><dt>"Home fresh"</dt><dd>"{play.current.orders.score()}"</dd></div>
    <Limit title="Spoiled" count={play.current.orders.spoiled()} limit={spoiled_limit}/>
    for city in City.all {
      <Limit
        title="{city.title} waiting"
        count={play.current.ledger(city).standing}
        limit={waiting_limit}
      />
    }
  </dl>
}

// A count that ends the watch at `limit`. It stands out from two thirds of the way there.
view Limit(title: Str, count: Int, limit: Int) {
  <div class.near={3 * count >= 2 * limit}><dt>{title}</dt><dd>"{count} of {limit}"</dd></div>
}

view Announcement() {
  live next = play.current.announced()

  <p class="announcement" class.due={@next is not none} role="status">
    if @next is some(order) { {words.announcement(order)} }
  </p>
}

view Goals(chosen: Shift) {
  live in_reach = play.current.stars_in_reach(chosen)

  <ul class="goals">
    <Goal stars={1} in_reach={@in_reach} title="Everyone home by the bell"/>
    <Goal stars={2} in_reach={@in_reach} title="…and neither city over {chosen.good} s"/>
    <Goal stars={3} in_reach={@in_reach} title="…and neither city over {chosen.perfect} s"/>
  </ul>
}

view Goal(stars: Int, in_reach: Int, title: Str) {
  if stars <= in_reach {
    <li><Stars count={stars}/>{title}</li>
  } else {
    <li class="lost">
      <span class="stars" role="img" aria-label="Star {stars} is lost">
        for place in 1..=3 {
          <span class.gone={place == stars}>
            <Icon name={if place == stars { icons.star_off } else { icons.star }}/>
          </span>
        }
      </span>
      <s>{title}</s>
    </li>
  }
}

pub view Stars(count: Int) {
  <span class="stars" role="img" aria-label={count.with_noun("star", "stars")}>
    for place in 1..=3 {
      <span class.won={place <= count}><Icon name={icons.star}/></span>
    }
  </span>
}
