// The result of a shift or a watch, which compares the two cities' waiting.
import fields
import extra/data_table { column }
import widgets/dialog
import ./panel { Stars }
import ./play
import ./rules/ledger { Ledger }
import ./rules/map { City }
import ./rules/shift { Shift }
import ./rules/watch { WatchNumber, number_after }
import ./tally { Tally }
import ./words

pub view Verdict() {
  // The player may still be tapping as the game ends, and mustn't press a button here by accident.
  var is_due = false
  task let_hands_stop {
    await sleep(900ms)
    @is_due = true
  }

  if @is_due {
    <dialog.AlertDialog class="verdict" aria-label="The result" on.close={play.leave()}>
      match play.current.duty {
        :shift(played) => <ShiftResult played={played}/>
        :watch(number) => <WatchResult number={number}/>
      }
    </dialog.AlertDialog>
  }
}

view ShiftResult(played: Shift) {
  live outcome = play.current.outcome()

  <hgroup>
    <p>{played.title}</p>
    <Stars count={@outcome.stars(played)}/>
    <h2>{words.comparison(@outcome)}</h2>
    <p class="next-goal">{words.next_goal(@outcome, played)}</p>
  </hgroup>
  <Tally played={play.current}/>
  <Breakdown/>
  <footer>
    <button class="ghost" on.click={play.leave()}>"All shifts"</button>
    if @outcome.stranded == 0 and played.next() is some(next) {
      <button on.click={play.start(:shift(played))}>"Try again"</button>
      <button class="primary" autofocus on.click={play.start(:shift(next))}>"Next shift"</button>
    } else {
      <button class="primary" autofocus on.click={play.start(:shift(played))}>"Try again"</button>
    }
  </footer>
}

view WatchResult(number: WatchNumber) {
  <hgroup>
    <p>{play.current.duty.title()}</p>
    <p class="score">
      <strong>"Score {play.current.orders.score()}"</strong>
      " with {play.current.orders.spoiled()} spoiled"
    </p>
    <h2>{words.comparison(play.current.outcome())}</h2>
    if play.current.ending() is some(reason) {
      <p class="reason">{words.ending(reason, play.current)}</p>
    }
  </hgroup>
  <Tally played={play.current}/>
  <Breakdown/>
  <footer>
    <button class="ghost" on.click={play.leave()}>"All shifts"</button>
    <button on.click={play.start(:watch(number_after(number)))}>
      "Watch {number_after(number)}"
    </button>
    <button class="primary" autofocus on.click={play.start(:watch(number))}>"Try again"</button>
  </footer>
}

data CityRow { city: Text, carts: Text, boats: Text, most: Int }
CityRow is fields.Fields

fn row_for(waits: Ledger) -> CityRow {
  CityRow {
    city: waits.city.title,
    carts: "{waits.seconds(:cart).with_commas()} s",
    boats: "{waits.seconds(:boat).with_commas()} s",
    most: waits.longest_queue(),
  }
}

view Breakdown() {
  live rows = City.all.map(city => row_for(play.current.ledger(city)))
  live columns = [
    column("city", "City", sortable: false),
    column("carts", "Carts", sortable: false, numeric: true),
    column("boats", "Boats", sortable: false, numeric: true),
    column("most", "Most at once", sortable: false, numeric: true),
  ]
  live table = data_table.table(@rows, row => row.city, @columns)

  <data_table.Table table={@table} label="Who waited" cards={false}/>
}
