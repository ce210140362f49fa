// The crew's mail, whatever happens to a closure. notices.tests has an example of each kind.
import random
import time
import server/scenarios { checkpoint, set_peer, wait }
import ../share/closure { Closure }
import ../share/streets { Streets }
import ./cars { acknowledge_moves, own_cars }
import ./closures { Schedule, as_seen, close, contractor, move_to }
import ./households { change_household, resident }
import ./main { play }
import ./notices { mail_to }
import ./people { invited }
import ./random_scenes { act, home_names, settle_residents }
import ./sections { list_streets }

// Each step is taken in the morning, so that no reminder is among its mail.
test "whatever people do, the crew is told of each closure that changes, and others of just their own"
    with scenarios {
  set_time_limit(5m)
  seed = each(200..206)
  play(() => {
    var rng = random.new(seed), requesters = Set<(Text, Text)>()
    (board, con, residents) = (list_streets(), contractor(), settle_residents())
    managers = [("admin", copy board), ("con", copy con), ("dee", invited("dee", :contractor).0)]
    board.send(Server.people.set_disabled(invited("eve", :contractor).1, true))
    for step in 0..40 {
      if step == 0 or rng.below(5) == 0 { wait_until_next_morning() }
      (name, manager) = managers[rng.below(3)]
      (since, cars_before) = (checkpoint(), residents.map(client => own_cars(client).cars))
      before = con.send(Server.closures.schedule()).closures
      act(edit rng, board, manager, residents) catch refusal { expect refusal.kind is :invalid }

      Schedule { streets, closures, .. } = con.send(Server.closures.schedule())
      changed = closures.filter(it => not before.has(it))
      canceled = before.filter(it => not closures.any(other => other.id == it.id))
      for reader in ["con", "dee"] {
        due = changed
            .filter(it => not it.is_confirmed or reader != name)
            .map(it => says(streets, it))
          + canceled.filter(_ => reader != name).map(it => says_off(streets, it))
        expect_just(due, mail_to(reader, since))
      }

      held = changed.filter(it => not it.is_confirmed and requesters.has((copy it.id, "admin")))
      expect_just(held.map(it => says(streets, it)), mail_to("admin", since))
      expect mail_to("eve", since).is_empty()

      for it in changed {
        if it.is_confirmed { requesters.add((copy it.id, name)) }
      }

      for at, client in residents {
        own = own_cars(client)
        has_changed = own.cars.any(car => {
          car.stays != (cars_before[at].first_where(it => it.id == car.id)?.stays else [])
        })

        expect own.has_news == has_changed
        expect mail_to(home_names[at].lower_ascii(), since).size == Int(has_changed)
        acknowledge_moves(client)
      }
    }
  })
}

// The relay is down while the board changes a closure, so the mails go late and in any order.
test "whichever mail the crew reads last says how the closure stands" with scenarios {
  (is_moved, ending) = (each(false, true), each("on", "off", "on hold", "on again"))
  play(() => {
    (board, con, ann) = (list_streets(), contractor(), resident("ann", "Fir", 1, 1))
    set_peer("smtp", :down)
    fir = close(board, "Fir", 10, 12)
    if is_moved { move_to(board, fir, 15, 16) }
    if ending.starts_with("on ") {
      change_household(ann, it => { it.walk_limit = 0 })
    }

    if ending == "on again" {
      change_household(ann, it => { it.walk_limit = 1 })
      move_to(board, fir, 20, 21)
    }

    (seen, streets) = (as_seen(board, fir), con.send(Server.sections.list()))
    if ending == "off" { board.send(Server.closures.cancel(seen)) }
    wait(1h)
    since = checkpoint()
    set_peer("smtp", :ok)
    wait(30m)
    mails = mail_to("con", since)
    expect mails.size == 1 + Int(is_moved) + Int(ending != "on") + Int(ending == "on again")
    if ending == "off" {
      expect mails.any(it => it.contains(says_off(streets, seen.value)))
      expect mails.all(it => it.contains("Fir is off") and not it.contains("is on"))
    } else {
      expect mails.all(it => it.contains(says(streets, seen.value)))
    }
  })
}

fn says(streets: Streets, closure: Closure) -> Text {
  (name, dates) = (streets.name_of(closure.section_id), closure.days.text())
  if closure.is_confirmed { return "{name} is on for {dates}." }
  "{name} is on hold. Please don't close {name} for {dates}."
}

fn says_off(streets: Streets, closure: Closure) -> Text {
  "{streets.name_of(closure.section_id)} is off for {closure.days.text()}."
}

fn expect_just(due: [Text], mails: [Text]) {
  expect mails.size == due.size and due.all(words => mails.any(it => it.contains(words)))
  expect not mails.any(it => it.contains("'s house") or it.contains("Car"))
}

fn wait_until_next_morning() {
  wait(time.date(Clock.now()).start_of_day() + 25h - Clock.now())
}
