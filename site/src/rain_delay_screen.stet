// Where the contractor and the board put the whole schedule back.
import calls { Seen }
import fields
import router
import time
import extra/data_table
import widgets/toasts
import ../../share/days
import ../../share/days { DayCount }
import ../../src/closures { Schedule }
import ../../src/rain_delay { Delay }
import ./layout { Field, Shell }

view RainDelayScreen() at "/rain-delay" in Shell {
  live schedule = await Server.closures.schedule_to_change()

  // This mustn't follow other people's changes. If it did, someone else's delay would only alter
  // the dates on the screen, and confirming would put the work back twice.
  var shown: Delay? = none

  fn show(count: DayCount) {
    @shown = none
    @shown = await Server.rain_delay.preview(count)
  }

  <title>"Rain delay"</title>
  <main class="flow">
    <hgroup>
      <h1>"Rain delay"</h1>
      <p>"Puts all of the confirmed work back at once. Nothing changes until you confirm it."</p>
    </hgroup>
    <form class="stack" on.submit={await show(form)}>
      <div class="fields">
        <Field
          label="Days to put it back"
          hint="From 1 to 14."
          name="count"
          inputmode="numeric"
          on.input={@shown = none}
        />
      </div>
      <div class="row">
        <button class.primary={@shown is none}>"Show the new days"</button>
      </div>
    </form>
    if @shown is some(delay) { <Confirmation schedule={@schedule} delay={delay}/> }
  </main>
}

view Confirmation(schedule: Schedule, delay: Delay) {
  live length = delay.count.with_noun("day", "days")

  <form
    class="stack full"
    on.submit={
      // allow(unchecked-edit): no refresh changes `delay`, which is just what was shown.
      await Server.rain_delay.confirm(Seen.of(delay))
      toasts.show("The work has been put back {@length}.", kind: :success)
      router.push("/")
    }
  >
    <h2>"Put the work back {@length}?"</h2>
    <PostponementTable schedule={schedule} delay={delay}/>
    <p>
      "The parking slides with the work wherever it can. Each household whose moves change is mailed once."
    </p>
    <div class="row">
      <button class="primary">"Confirm the delay"</button>
      <button type="button" on.click={router.push("/")}>"Cancel"</button>
    </div>
  </form>
}

data Row { id: Text, section: Text, first: time.Date, old_days: Text, new_days: Text }

Row is fields.Fields

view PostponementTable(schedule: Schedule, delay: Delay) {
  live rows = delay.postponements.map(it => Row {
    id: it.closure.id,
    section: schedule.streets.name_of(it.closure.section_id),
    first: days.date(it.closure.days.first),
    old_days: it.closure.days.text(),
    new_days: it.new_days?.text()
      else if it.closure.is_confirmed {
        "No change: it ended at 6 pm"
      } else {
        "No change: on hold"
      },
  })

  live columns = [
    data_table.column("section", "Section"),
    data_table.column("first", "Old days", cell_class: "wrap"),
    data_table.column("new_days", "New days", sortable: false, cell_class: "wrap"),
  ]
  live table =
    data_table.table(@rows, row => row.id, @columns, default_sort: "first", is_paged: false)

  <data_table.Table table={@table} label="Old and new days">
    view cell(row, field) {
      if field == "first" { "{row.old_days}" } else { "{@table.cell_text(row, field)}" }
    }
  </data_table.Table>
}
