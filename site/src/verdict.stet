// The result of a shift, which compares the two cities' waiting.
import fields
import extra/data_table { column }
import widgets/dialog
import ./panel { Stars }
import ./play
import ./rules/ledger { Ledger }
import ./rules/map { City }
import ./rules/shift { Shift }
import ./tally { Tally }
import ./words

pub view Verdict() {
  // The player may still be tapping as the shift ends, and mustn't press a button here by accident.
  var is_due = false
  task let_hands_stop {
    await sleep(900ms)
    @is_due = true
  }

  if @is_due {
    <dialog.AlertDialog class="verdict" aria-label="The result" on.close={play.leave()}>
      if play.current.duty is :shift(played) { <ShiftResult played={played}/> }
    </dialog.AlertDialog>
  }
}

view ShiftResult(played: Shift) {
  live outcome = play.current.outcome()

  <hgroup>
    <p>{played.title}</p>
    <Stars count={@outcome.stars(played)}/>
    <h2>{words.comparison(@outcome)}</h2>
    <p class="next-goal">{words.next_goal(@outcome, played)}</p>
  </hgroup>
  <Tally played={play.current}/>
  <Breakdown/>
  <footer>
    <button class="ghost" on.click={play.leave()}>"All shifts"</button>
    if @outcome.stranded == 0 and played.next() is some(next) {
      <button on.click={play.start(:shift(played))}>"Try again"</button>
      <button class="primary" autofocus on.click={play.start(:shift(next))}>"Next shift"</button>
    } else {
      <button class="primary" autofocus on.click={play.start(:shift(played))}>"Try again"</button>
    }
  </footer>
}

data CityRow { city: Text, carts: Text, boats: Text, most: Int }
CityRow is fields.Fields

fn row_for(waits: Ledger) -> CityRow {
  CityRow {
    city: waits.city.title,
    carts: "{waits.seconds(:cart).with_commas()} s",
    boats: "{waits.seconds(:boat).with_commas()} s",
    most: waits.longest_queue(),
  }
}

view Breakdown() {
  live rows = City.all.map(city => row_for(play.current.ledger(city)))
  live columns = [
    column("city", "City", sortable: false),
    column("carts", "Carts", sortable: false, numeric: true),
    column("boats", "Boats", sortable: false, numeric: true),
    column("most", "Most at once", sortable: false, numeric: true),
  ]
  live table = data_table.table(@rows, row => row.city, @columns)

  <data_table.Table table={@table} label="Who waited" cards={false}/>
}
