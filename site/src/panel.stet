// The keeper's desk, beside the board.
import icons { Icon }
import ./levers { Levers }
import ./play
import ./rules/shift { Shift }
import ./tally { Tally }
import ./words

pub view Panel() {
  <header>
    <h2>{play.current.duty.title()}</h2>
    <button
      class="ghost icon"
      aria-label="Pause"
      aria-pressed={play.phase == :paused}
      on.click={play.toggle_pause()}
    >
      <Icon name={icons.pause}/>
    </button>
  </header>
  <dl class="progress">
    <div><dt>"Closing bell"</dt><dd>{words.clock(play.current.seconds_left())}</dd></div>
    <div><dt>"Home"</dt><dd>"{play.current.town.delivered} of {play.current.expected()}"</dd></div>
  </dl>
  <Tally played={play.current}/>
  if play.current.duty is :shift(chosen) { <Goals chosen={chosen}/> }
  <p class="caption" role="status">
    if play.followed is some(mover) {
      {words.errand(mover)}
    } else {
      {words.advice(play.current.town)}
    }
  </p>
  <Levers/>
}

view Goals(chosen: Shift) {
  <ul class="goals">
    <li><Stars count={1}/>"Everyone home by the bell"</li>
    <li><Stars count={2}/>"…and neither city over {chosen.good} s"</li>
    <li><Stars count={3}/>"…and neither city over {chosen.perfect} s"</li>
  </ul>
}

pub view Stars(count: Int) {
  <span class="stars" role="img" aria-label={count.with_noun("star", "stars")}>
    for place in 1..=3 {
      <span class.won={place <= count}><Icon name={icons.star}/></span>
    }
  </span>
}
