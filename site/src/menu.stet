// How to play, and the shifts and watches to choose from.
import icons { Icon }
import ./panel { Stars }
import ./play
import ./records
import ./rules/map { City }
import ./rules/shift { Shift, summary }
import ./rules/watch

pub view Menu() {
  <p class="lede">
    "You keep the drawbridges of " <b class="day">{City.above.title}</b> " and of "
    <b class="night">{City.below.title}</b> ", which hangs beneath it. Keep neither one waiting."
  </p>
  <ul class="how">
    <li>
      <Icon name={icons.pointer}/>
      <span><b>"Tap a bridge. "</b> "As it rises for boats, its reflection falls for carts."</span>
    </li>
    <li>
      <Icon name={icons.route}/>
      <span><b>"Carts go round "</b> "if any way is open. Boats can only wait."</span>
    </li>
    <li>
      <Icon name={icons.sailboat}/>
      <span><b>"Tap a boat in still water "</b> "to drop it into the other city."</span>
    </li>
  </ul>
  <h2>"Choose a shift"</h2>
  <div class="shifts">
    for choice in Shift.all { <ShiftButton choice={choice}/> }
  </div>
  <WatchForm/>
}

view WatchForm() {
  var typed = "{play.latest_watch}"
  var is_refused = false

  fn start() {
    number = watch.read_number(@typed)
    @is_refused = number is none
    if number is some(chosen) { play.start(:watch(chosen)) }
  }

  <form class="watch" aria-label="The Long Watch" on.submit={start()}>
    <b>"The Long Watch"</b>
    <small>"Get rush orders home fresh. Each spoils if it waits over three seconds."</small>
    if records.best_watch is some(best) {
      <p class="best-watch">"Best score {best.score}, in watch {best.number}"</p>
    }
    <label>
      "Watch number"
      <input
        inputmode="numeric"
        autocomplete="off"
        aria-invalid={@is_refused}
        value={edit @typed}
        on.input={@is_refused = false}
      />
    </label>
    <button aria-label="Start the watch">"Start"</button>
    if @is_refused {
      <p class="danger" role="alert">"Choose a whole number from 1 to {watch.last_number}."</p>
    }
  </form>
}

view ShiftButton(choice: Shift) {
  <button
    class="plain"
    aria-label={choice.title}
    aria-describedby="about-{choice.name}"
    on.click={play.start(:shift(choice))}
  >
    <b>{choice.title}</b>
    <span id="about-{choice.name}">
      <small>{summary(choice)}</small>
      <small class="best">
        if records.best_seconds(choice) is some(seconds) { "Best {seconds.with_commas()} s" }
        <Stars count={records.best_stars(choice)}/>
      </small>
    </span>
  </button>
}

pub view StartBanner() {
  live offered = records.first_unwon else Shift.lantern_feast

  <div class="banner">
    <button class="primary" autofocus on.click={play.start(:shift(@offered))}>
      <Icon name={icons.play}/>"Start {@offered.title}"
    </button>
  </div>
}

pub view PauseBanner() {
  <div class="banner">
    <button class="primary" autofocus on.click={play.toggle_pause()}>
      <Icon name={icons.play}/>"Resume"
    </button>
    <button on.click={play.start(play.current.duty)}>"Start over"</button>
    <button on.click={play.leave()}>"All shifts"</button>
  </div>
}
