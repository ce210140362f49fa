// The first screen: what's closed when, on a timeline and on the map.
import calls
import time
import ../../share/closure { closed_on, Closure, works_of }
import ../../share/days
import ../../share/days { Day }
import ../../src/account
import ../../src/cars
import ../../src/closures { Schedule }
import ../../src/outlook
import ./closure_form { Figures }
import ./closure_table { ClosureTable }
import ./layout { Shell }
import ./reminders { BoardReminders, HeldClosures, NextMoves }
import ./street_map { Pin, StreetMap }
import ./timeline { Timeline }

view ScheduleScreen(edit day: time.Date? = none) at "/" in Shell {
  live me = await Server.account.me()
  live schedule = await Server.closures.schedule()
  live own = await Server.cars.mine()
  live may_manage = @me.may.has(:manage_closures)
  live shown_day = max(@day?.day_number() else next_busy_day(@schedule), @schedule.today)
  live has_streets = not @schedule.streets.sections.is_empty()
  live home = @own?.household.section_id

  <title>"Schedule"</title>
  <main class="flow">
    <header>
      <hgroup><h1>"Schedule"</h1><p>{progress(@schedule)}</p></hgroup>
      if @may_manage and @has_streets {
        <a class="button" href="/whats-left">"What's left"</a>
        <a class="button" href="/rain-delay">"Rain delay"</a>
        <a class="button primary" href="/closures/new">"Request a closure"</a>
      }
    </header>
    <div class="stack reminders">
      if @me.may.has(:oversee) { <BoardReminders has_streets={@has_streets}/> }
      if @may_manage { <HeldClosures schedule={@schedule}/> }
      if @has_streets and @me.may.has(:keep_household) {
        <NextMoves own={@own} schedule={@schedule}/>
      }
    </div>
    if @has_streets {
      <Timeline schedule={@schedule} chosen={@shown_day} on.choose={@day = days.date(value)}/>
      <h2>"The streets on {days.text(@shown_day)}"</h2>
      if @may_manage {
        <DayFigures schedule={@schedule} day={@shown_day} home={@home}/>
      } else {
        <DayMap schedule={@schedule} day={@shown_day} home={@home}/>
      }
      <h2>"All closures"</h2>
      <ClosureTable schedule={@schedule} may_manage={@may_manage}/>
    } else if not @me.may.has(:oversee) {
      <p class="empty">"The board hasn't listed the streets yet."</p>
    }
  </main>
}

// Today, if anything is closed, or else the day that the next closure starts.
fn next_busy_day(schedule: Schedule) -> Day {
  to_come = works_of(schedule.closures).filter(work => work.days.last >= schedule.today)
  to_come.map(work => work.days.first).min() else schedule.today
}

// The sections whose work has ended before that day.
fn repaved_by(closures: [Closure], day: Day) -> List<Text> {
  Set.of(
    closures.filter(closure => closure.phase(day) is :finished).map(closure => closure.section_id)
  ).keys()
}

fn progress(schedule: Schedule) -> Text {
  (done, all) = (repaved_by(schedule.closures, schedule.today).size, schedule.streets.sections.size)
  today = "Today is {days.text(schedule.today)}"
  if all == 0 { return today }
  "{today} · {done} of {all.with_noun("section", "sections")} repaved"
}

// The map, with the counts that only those who plan closures may see.
view DayFigures(schedule: Schedule, day: Day, home: Text?) {
  live latest = Server.outlook.on_day(day)
  live impact = calls.keep_previous(@latest)

  if @impact.value is some(impact) { <Figures streets={schedule.streets} impact={impact}/> }
  <DayMap schedule={schedule} day={day} home={home} taken={@latest?.taken else Map()}/>
}

view DayMap(schedule: Schedule, day: Day, home: Text?, taken: Map<Text, Int> = Map()) {
  <StreetMap
    streets={schedule.streets}
    day={day}
    closed={closed_on(works_of(schedule.closures), day)}
    repaved={repaved_by(schedule.closures, day)}
    taken={taken}
    pins={[home].filter_map(id => Pin { place_id: try id, label: "Your home" })}
  />
}
