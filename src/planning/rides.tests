import ../../share/closure { Work }
import ../../share/days { in_march }
import ../../share/places { lend }
import ./plan { car, line, ride, rider, stay, work }
import ./planner { park, stays }

// The same streets, with two lots that only have a shuttle. Each has two spaces.
fn with_shuttles(works: List<Work>, cars: List<PlannedCar>, today: Int = 1) -> Plan {
  var plan = line(works, cars, today: today)
  for name in ["school", "church"] { lend(edit plan.streets, name, 2) }
  plan
}

test "a car rides once nothing within its walk is free, and to lots in order of name" {
  plan = with_shuttles([work("oak", 10, 11)], List.filled(4, rider("oak", 1)))
  expect stays(plan).flat_map(it => it) == [
    stay("elm", 1, 10, 11), ride("church", 1, 10, 11), ride("church", 2, 10, 11),
    ride("school", 1, 10, 11),
  ]
}

test "riders don't fill a lot that a car from the same change can walk to" {
  var plan = with_shuttles([work("gate", 10, 10)], [rider("fir", 0), rider("gate", 1)])
  lend(edit plan.streets, "church", 1, beside: "gate")
  expect stays(plan) == [[ride("school", 1, 10, 10)], [stay("church", 1, 10, 10)]]
}

test "to spare a ride, a neighbor makes room, unless it has been given its space already" {
  works: List<Work> = [work("ash", 10, 10), work("oak", 10, 10)]
  var plan = with_shuttles(works, [car("ash", 2), rider("fir", 2)])
  plan.streets.sections["ash"].joins.push("elm")
  plan.streets.sections["elm"].joins.push("ash")
  plan.streets.sections["ash"].joins.reverse()
  expect stays(plan) == [[stay("gate", 1, 10, 10)], [stay("elm", 1, 10, 10)]]
  plan.cars[0].stays = [stay("elm", 1, 10, 10)]
  expect stays(plan) == [[stay("elm", 1, 10, 10)], [ride("church", 1, 10, 10)]]
}

test "to fit a car in, a neighbor is moved within its walk before another is given a ride" {
  cars: List<PlannedCar> = [
    rider("oak", 1, [stay("elm", 1, 10, 10)]),
    car("oak", 2, [stay("elm", 2, 10, 10)]),
    car("oak", 1),
  ]
  var plan = with_shuttles([work("oak", 10, 10)], cars)
  plan.streets.sections["elm"].spare_spaces = 2
  expect stays(plan).flat_map(it => it)
    == [stay("elm", 1, 10, 10), stay("gate", 1, 10, 10), stay("elm", 2, 10, 10)]
}

test "a ride doesn't go on once a space within the walk is free, even to save a move" {
  plan = with_shuttles([work("oak", 10, 12), work("fir", 13, 14)], [rider("fir", 1)])
  var roomy = copy plan
  roomy.streets.sections["oak"].spare_spaces = 1
  expect stays(plan) == [[ride("church", 1, 10, 14)]]
  expect stays(roomy) == [[ride("church", 1, 10, 12), stay("oak", 1, 13, 14)]]
  expect stays(Plan { ..roomy, cars: park(roomy) }) == stays(roomy)
}

test "a change puts off a car's move, even to a ride, if it can stay longer where it is" {
  (walk_limit, later) = each((1, ride("church", 1, 12, 16)), (2, stay("elm", 1, 12, 16)))
  cars: List<PlannedCar> = [rider("fir", walk_limit, [stay("oak", 1, 10, 11), copy later])]
  var plan = with_shuttles([work("fir", 10, 16), work("oak", 13, 16)], cars)
  plan.streets.sections["oak"].spare_spaces = 1
  expect stays(plan) == [[stay("oak", 1, 10, 12), Stay { ..later, days: in_march(13, 16) }]]
}

test "a neighbor gives up saving a move to spare a ride, but isn't sent anywhere new" {
  cars: List<PlannedCar> = [
    car("ash", 2, [stay("elm", 1, 10, 10), stay("gate", 1, 11, 11)]),
    rider("oak", 1),
  ]
  var plan = with_shuttles([work("ash", 10, 11), work("oak", 11, 11)], cars)
  expect stays(plan) == [copy cars[0].stays, [stay("elm", 1, 11, 11)]]

  // A third car takes the gate's space, and the neighbor could walk to the annex. It only goes
  // there if it would have had to leave its space anyway.
  takes_rides = each(true, false)
  plan.cars.push(PlannedCar { ..car("ash", 1), takes_rides })
  plan.cars[0].walk_limit = 3
  lend(edit plan.streets, "annex", 1, beside: "elm", has_shuttle: false)
  expect stays(plan)[..2].map(it => it.last()?.space.place_id else "")
    == if takes_rides { ["elm", "church"] } else { ["annex", "elm"] }
}

test "a rider moves to another lot, so that a car that's placed with it can walk" {
  cars: List<PlannedCar> = [rider("oak", 0), rider("ash", 1)]
  var plan = with_shuttles([work("oak", 10, 11), work("ash", 11, 11)], cars)
  plan.streets.sections["gate"].spare_spaces = 0
  lend(edit plan.streets, "church", 1, beside: "ash")
  expect stays(plan)
    == [[ride("church", 1, 10, 10), ride("school", 1, 11, 11)], [stay("church", 1, 11, 11)]]
}

test "a space that's freed by giving up a ride spares a new one, even for part of its stay" {
  cars: List<PlannedCar> = [
    rider("oak", 1, [ride("church", 1, 10, 10)]),
    rider("ash", 1),
    car("ash", 1, [stay("gate", 1, 10, 11)]),
    rider("elm", 0, [ride("church", 1, 11, 11)]),
  ]
  var plan = with_shuttles([work("oak", 10, 10), work("ash", 10, 11), work("elm", 11, 11)], cars)
  plan.streets.sections["fir"].joins.push("gate")
  plan.streets.sections["gate"].joins.push("fir")
  lend(edit plan.streets, "church", 1, beside: "ash")
  expect stays(plan)[..2]
    == [[stay("elm", 1, 10, 10)], [stay("church", 1, 10, 10), ride("school", 1, 11, 11)]]
}

test "a ride is given up for a space that's free for the whole stay, unless it starts by tomorrow" {
  (works, cars): (List<Work>, List<PlannedCar>) =
    ([work("oak", 10, 14)], [rider("oak", 1, [ride("church", 2, 10, 14)])])
  expect stays(with_shuttles(works, cars, today: 8)) == [[stay("elm", 1, 10, 14)]]
  expect stays(with_shuttles(works, cars, today: each(9, 10))) == [[ride("church", 2, 10, 14)]]

  // On one of the days, that space is cut off or is a neighbor's.
  blocked = with_shuttles(
    works + [work(each("elm", "ash"), 12, 12)],
    cars + [car("ash", 2, [stay("elm", 1, 12, 12)])],
  )
  expect stays(blocked)[0] == [ride("church", 2, 10, 14)]
}

test "a space that one rider leaves can spare another its ride" {
  cars: List<PlannedCar> = [
    rider("fir", 1, [ride("church", 1, 10, 10)]),
    rider("oak", 1, [ride("school", 1, 10, 10)]),
  ]
  var plan = with_shuttles([work("oak", 10, 10)], cars)
  lend(edit plan.streets, "school", 1, beside: "fir")
  expect stays(plan) == [[stay("school", 1, 10, 10)], [stay("elm", 1, 10, 10)]]
}
