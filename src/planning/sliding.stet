// The parking after a rain delay. It slides with the work, unless that would break a rule that
// always holds.
import ../../share/days { Day, DayCount, Span }
import ../../share/parking
import ../../share/parking { Space, Stay }
import ./plan { Plan, PlannedCar }
import ./planner
import ./planner { Shortage }
import ./promises
import ./reservations
import ./room
import ./safety

// The plan has the closures' new days, and the stays from before they were delayed by `count` days.
// Like `planner.park`, this returns the same cars with their stays and reservations from today on.
pub fn park(plan: Plan, count: DayCount) -> List<PlannedCar> fails Shortage {
  claim if room.has_room(plan) { succeeds }

  slid = slide_all(plan, count)
  if keeps_the_rules(Plan { ..plan, cars: slid }, plan.cars) { return slid }
  planner.park(as_promised(plan, count))
}

// What the planner starts from if the parking can't just slide. It has as much room as the plan.
fn as_promised(plan: Plan, count: DayCount) -> Plan {
  claim if room.has_room(plan) { room.has_room(result) }

  cars = plan.cars.map(car => PlannedCar {
    ..car,
    stays: slide_after_tomorrow(car.stays, plan.today, count),
  })

  spec later = Plan { ..plan, cars }
  prove every day: Int {
    every spaces: List<Space?> {
      if day >= plan.today and room.is_way_to_park(plan, day, spaces) {
        room.is_way_to_park(later, day, spaces)
      }
    }
  }

  Plan { ..plan, cars }
}

fn slide_all(plan: Plan, count: DayCount) -> List<PlannedCar> {
  var cars = plan.cars.map(car => PlannedCar {
    ..car,
    stays: slide(car.stays, plan.today, count),
    reserved: [],
  })

  planner.reserve(edit cars, plan)
  cars
}

// The car stays where it is today for the extra days, and then makes the same moves.
fn slide(stays: [Stay], today: Day, count: DayCount) -> List<Stay> {
  claim if parking.are_in_order(stays) {
    every day: Int {
      if day >= today {
        parking.space_on(result, day) == parking.space_on(stays, max(today, day - count))
      }
    }
  }

  parking.from_day(stays, today).map(stay => Stay { ..stay, days: stay.days.delayed(today, count) })
}

fn keeps_the_rules(plan: Plan, earlier: [PlannedCar]) -> Bool {
  promises.are_kept(plan, earlier.map(car => car.stays))
    and reservations.are_respected(plan, earlier)
    and safety.strands_nobody(plan)
}

// Today's and tomorrow's spaces are left as they were promised. A car that changes spaces tonight
// has none for the other extra days, so the planner leaves it in the new one.
fn slide_after_tomorrow(stays: [Stay], today: Day, count: DayCount) -> List<Stay> {
  claim every day in today..=today + 1 {
    parking.space_on(result, day) == parking.space_on(stays, day)
  }

  tomorrow = today + 1
  promised = stays.filter(stay => stay.days.first <= tomorrow).map(stay => Stay {
    ..stay,
    days: Span { first: stay.days.first, last: min(stay.days.last, tomorrow) },
  })

  changes_spaces = promised.any(stay => stay.days.first == tomorrow)
  resumes_on = tomorrow + if changes_spaces { count } else { 1 }
  promised + parking.from_day(slide(stays, today, count), resumes_on)
}
