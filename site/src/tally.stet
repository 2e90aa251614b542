// The two cities' waiting, side by side.
import ./rules/game { Game }
import ./rules/map { City }
import ./rules/timing { ticks_per_second }

// The chart is drawn for at least this long a queue, so that one cart doesn't look like a jam.
const least_scale = 6

pub view Tally(played: Game) {
  last_tick = if played.is_over() { played.ticks } else { played.duty.closing_tick() }

  <div class="tally">
    <CityTotal city={:above} seconds={played.ledger(:above).total_seconds()}/>
    <QueueChart
      above={played.ledger(:above).queues}
      below={played.ledger(:below).queues}
      seconds={last_tick.ceil_div(ticks_per_second)}
    />
    <CityTotal city={:below} seconds={played.ledger(:below).total_seconds()}/>
  </div>
}

view CityTotal(city: City, seconds: Int) {
  <p class="total {city.name}">
    <span><b>{city.title}</b> " " <small>{city.name}</small></span>
    <span><strong>"{seconds.with_commas()} s"</strong> " " <small>"waited"</small></span>
  </p>
}

// The queues in each second, drawn as a skyline and its reflection.
view QueueChart(above: List<Int>, below: List<Int>, seconds: Int) {
  scale = max(least_scale, max(above.max() else 0, below.max() else 0))

  <svg
    class="chart"
    viewBox="0 {-scale} {seconds} {2 * scale}"
    preserveAspectRatio="none"
    role="img"
    aria-label="How many were waiting in each city, second by second"
  >
    <path class="above" d={skyline(above, -1)}/>
    <path class="below" d={skyline(below, 1)}/>
    <line x2={seconds}/>
  </svg>
}

fn skyline(queues: [Int], direction: Int) -> Text {
  steps = queues.map(count => "V{count * direction}h1")
  "M0 0{steps.join("")}V0Z"
}
