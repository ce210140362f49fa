// What needs someone's attention, at the top of the schedule.
import ../../share/days { Day }
import ../../share/moves { Move, moves_for }
import ../../src/cars { OwnCars }
import ../../src/closures { Schedule }
import ../../src/neighborhood
import ../../src/people

view Reminder(tone: Literal = "", to: Href, link: Str, children: view()) {
  <div class="alert notice {tone}"><p>children()</p><a class="button" href={to}>{link}</a></div>
}

pub view BoardReminders(has_streets: Bool) {
  live settings = Server.neighborhood.settings()
  live everyone = Server.people.list()
  live waiting = @everyone?.count(person => person.is_waiting) else 0

  if not has_streets {
    <Reminder to="/streets" link="List the streets">
      "Begin by listing the sections, how they join, and their spare spaces."
    </Reminder>
  }
  if @settings is some(settings) and settings.time_zone is none {
    <Reminder to="/settings" link="Set the time zone">
      "Days go by UTC until you set the time zone."
    </Reminder>
  }
  if @waiting > 0 {
    <Reminder to="/people" link="See who">
      "{@waiting.with_noun("person is", "people are")} waiting to be let in."
    </Reminder>
  }
}

pub view HeldClosures(schedule: Schedule) {
  for closure in schedule.closures if not closure.is_confirmed {
    <Reminder tone="danger" to="/closures/{closure.id}" link="See why">
      <strong>"{schedule.streets.name_of(closure.section_id)} is on hold."</strong>
      " A change left a car with no space, so the work for {closure.days.text()} can't go ahead."
    </Reminder>
  }
}

pub view NextMoves(own: OwnCars?, schedule: Schedule) {
  live moving = own?.cars.filter(car => not car.stays.is_empty()) else []

  if own is none {
    <Reminder to="/household" link="Register your household">
      "Register your home and your cars, so that they get a space when you're cut off."
    </Reminder>
  } else if not @moving.is_empty() {
    <Reminder tone="warning" to="/cars" link="See all your moves">
      for car in @moving {
        for move in through_next(moves_for(car.stays, schedule.today), schedule.today)
            key move.day {
          <span class="line">
            <strong>"{car.name}: {move.what(schedule.streets)}."</strong>
            " {move.when(schedule.today)}."
          </span>
        }
      }
    </Reminder>
  } else if own?.has_news == true {
    <Reminder to="/cars" link="See your cars">
      "Your moves are off. If a car is in a spare space, please drive it home."
    </Reminder>
  }
}

// Today's place may be news, but it isn't the next move.
fn through_next(moves: [Move], today: Day) -> List<Move> {
  next_day = moves.first_where(move => move.day > today)?.day else today
  moves.filter(move => move.day <= next_day)
}
