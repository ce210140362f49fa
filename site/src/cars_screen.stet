// Tells a household when and where to move its cars.
import calls
import icons { Icon }
import ../../share/closure
import ../../share/days
import ../../share/days { Day }
import ../../share/household { Household }
import ../../share/moves { CarStays, Move, moves_for }
import ../../share/parking
import ../../share/places
import ../../src/cars { OwnCars }
import ../../src/closures { Schedule }
import ../../src/neighborhood
import ./layout { Shell }
import ./street_map { Pin, StreetMap }

view CarsScreen() at "/cars" in Shell {
  live own = await Server.cars.mine()
  live schedule = await Server.closures.schedule()
  live settings = await Server.neighborhood.settings()

  <title>"Your cars"</title>
  <main class="flow">
    if @own is some(own) {
      <Heading
        household={own.household}
        section={@schedule.streets.name_of(own.household.section_id)}
      />
      if own.has_news { <News cars={own.cars}/> }
      <Itinerary own={own} schedule={@schedule}/>
    } else {
      <h1>"Your cars"</h1>
      <div class="empty">
        <p>
          "Tell us where you live and what you drive, and we'll find each car a space whenever your home is cut off."
        </p>
        <a class="button primary" href="/household">"Register your household"</a>
      </div>
    }
    if not @settings.board_contact.is_blank() {
      <p class="muted">"Questions for the board: {@settings.board_contact}"</p>
    }
  </main>
}

view Heading(household: Household, section: Str) {
  <header>
    <hgroup>
      <h1>"Your cars"</h1>
      <p>
        "{household.address} · {section} · can walk {household.walk_limit.with_noun("section", "sections")}"
        if household.takes_rides { " · takes rides" }
      </p>
    </hgroup>
    <button class="ghost wide-only no-print" on.click={Window.print()}>
      <Icon name={icons.printer}/>"Print"
    </button>
    <a class="button no-print" href="/household">"Edit your household"</a>
  </header>
}

view News(cars: List<CarStays>) {
  live decision = calls.deciding_on(cars)

  <div class="alert warning notice no-print">
    <p>
      "Your moves are new or have changed. If a car is in a space that's no longer listed, please move it. Let the board know that you've seen them."
    </p>
    <button class="primary" on.click={await Server.cars.acknowledge(@decision.seen)}>
      "I've seen them"
    </button>
  </div>
}

view Itinerary(own: OwnCars, schedule: Schedule) {
  live spans = closure.cut_off_spans(
    schedule.streets, schedule.closures, own.household.section_id, schedule.today,
  )
  var picked: Day? = none
  live day = if @picked is some(picked) and @spans.any(span => span.has(picked)) {
    picked
  } else {
    @spans.first()?.first else schedule.today
  }

  <p class="lead">
    if @spans.is_empty() {
      "No confirmed closure cuts off your home."
    } else {
      "Your home is cut off: "
      <strong>{@spans.map(span => span.text()).join("; ")}</strong>
    }
  </p>
  <Holds schedule={schedule} home={own.household.section_id}/>
  <div class="cars">
    for car in own.cars {
      <CarCard
        car={car}
        home={own.household.section_id}
        schedule={schedule}
        shown_day={@day}
        on.show={@picked = value}
      />
    }
  </div>
  <h2>"The streets on {days.text(@day)}"</h2>
  <StreetMap
    streets={schedule.streets}
    day={@day}
    closed={closure.closed_on(closure.works_of(schedule.closures), @day)}
    pins={pins_on(own, @day)}
  />
}

view Holds(schedule: Schedule, home: Text) {
  for held in closure.holds_for(schedule.streets, schedule.closures, home, schedule.today) {
    <p class="alert">
      "The closure of {schedule.streets.name_of(held.section_id)} is on hold until every car has a space. You'll get new moves if it goes ahead."
    </p>
  }
}

// The home is first, so that the map opens there.
fn pins_on(own: OwnCars, day: Day) -> List<Pin> {
  var pins: List<Pin> = [Pin { place_id: own.household.section_id, label: "Your home" }]
  parked_on = own.cars.filter_map(car => parking.space_on(car.stays, day)?.place_id)
  for place_id in Set.of(parked_on) {
    count = parked_on.count(id => id == place_id)
    pins.push(Pin { place_id, label: if count == 1 { "Your car" } else { "Your {count} cars" } })
  }

  pins
}

view CarCard(car: CarStays, home: Text, schedule: Schedule, shown_day: Day, on.show: Day) {
  live walks = places.walks_from(schedule.streets, home)

  <div class="card stack">
    <h2 class="row"><Icon name={icons.car_front}/>{car.name}</h2>
    <ol class="moves">
      for i, move in moves_for(car.stays, schedule.today) key i {
        <li class.home={move.to is none}>
          <span class="when">{move.when(schedule.today)}</span>
          <strong>{move.what(schedule.streets)}</strong>
          if move.to is not none or move.day > schedule.today {
            <small class="muted">{advice(move, @walks)}</small>
          }
          if move.to is not none and move.day != shown_day {
            <button
              class="link small no-print"
              aria-label="Show {car.name} on {days.text(move.day)}"
              on.click={on.show(move.day)}
            >
              "Show on the map"
            </button>
          }
        </li>
      }
    </ol>
  </div>
}

fn advice(move: Move, walks: Map<Text, Int>) -> Text {
  space = move.to else return "Someone else may need the space by morning."
  if move.is_ride { return "It's a ride, since that's beyond your walk." }
  "It's a walk of {(walks.get(space.place_id) else 0).with_noun("section", "sections")}."
}
