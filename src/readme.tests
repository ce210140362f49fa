// The example in README.md, step by step. Change the two together.
import test_tabs { css, open_tab, role }
import server/scenarios { wait }
import ../share/days
import ../share/days { march }
import ./account { sign_in_by_form }
import ./main { play }

// These start on a morning, late on an evening, and just before a month's and a year's end.
test "the example in README.md gives the moves that it says, whatever the date"
    with scenarios, test_tabs {
  set_time_limit(2m)
  (days_later, hours_later) = each((0, 0), (0, 14), (28, 0), (304, 10))
  play(() => {
    wait(24h * days_later + 1h * hours_later)
    tab = open_tab("/")
    sign_in_by_form(tab, "admin", "a-password")

    tab.click("Streets")
    for (name, spaces, joins) in [("Gate", "1", ""), ("Elm", "0", "Gate"), ("Oak", "0", "Elm")] {
      tab.click("Add a section")
      tab.type("Name", name)
      tab.type("Spare parking spaces", spaces)
      if not joins.is_empty() {
        tab.type("Joins", joins)
        tab.click(role(:option, joins))
      }

      tab.click("Save")
    }

    tab.click("Your cars")
    tab.click("Register your household")
    tab.type("Address", "5 Oak")
    tab.type("Section", "Oak")
    tab.type("How many sections can you walk?", "2")
    tab.type("Car 1", "Blue Civic")
    tab.click("Save")

    tab.click("Schedule")
    tab.click("Request a closure")
    tab.type("Section", "Elm")
    expect tab.is_visible("Nobody is stranded.")
    tab.click("Request this closure")

    tab.click("Your cars")
    day = List.filled_by(6, ahead => days.text(march(1 + days_later + ahead)))
    expect tab.texts(css(".lead")) == ["Your home is cut off: {day[2]} to {day[4]}"]
    expect tab.texts(css(".moves .when, .moves strong")) == [
      "From 7 am on {day[0]}",
      "Park at home",
      "Between 6 pm on {day[1]} and 7 am on {day[2]}",
      "Park on Gate, in space 1",
      "Between 6 pm on {day[4]} and 7 am on {day[5]}",
      "Park at home",
    ]
  })
}
