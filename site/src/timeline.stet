// Four weeks of closures as bars, under a row of days to choose from.
import icons { Icon }
import ../../share/closure { Closure }
import ../../share/days
import ../../share/days { Day, Span }
import ../../src/closures { Schedule }

const days_shown = 28

pub view Timeline(schedule: Schedule, chosen: Day, on.choose: Day) {
  // The weeks that are shown count from today, and are those that have the chosen day.
  live start = chosen - (chosen - schedule.today) % days_shown
  live shown = Span { first: @start, last: min(@start + days_shown - 1, days.last_possible) }
  live closures = schedule.closures.filter(closure => closure.days.overlaps(@shown))

  <div class="timeline">
    <div class="row heading">
      <strong>"{days.month_and_day(@shown.first)} to {days.month_and_day(@shown.last)}"</strong>
      <button
        class="ghost icon end"
        aria-label="Earlier weeks"
        disabled={@start == schedule.today}
        on.click={on.choose(@start - days_shown)}
      >
        <Icon name={icons.chevron_left}/>
      </button>
      <button
        class="ghost icon"
        aria-label="Later weeks"
        disabled={@shown.last == days.last_possible}
        on.click={on.choose(@shown.last + 1)}
      >
        <Icon name={icons.chevron_right}/>
      </button>
    </div>
    <div class="scroller">
      <div
        class="grid"
        style.grid-template-rows="2.9rem repeat({max(@closures.size, 1)}, 1.9rem) 0.25rem"
      >
        for day in @shown.first..=@shown.last {
          <button
            class="plain day"
            class.weekend={days.weekday(day) is "Sat" | "Sun"}
            style.grid-column="{day - @start + 2}"
            aria-label="Show {days.text(day)}"
            aria-pressed={day == chosen}
            on.click={on.choose(day)}
          >
            <small>{days.weekday(day).first_bytes(2)}</small>
            "{days.date(day).day}"
          </button>
        }
        for i, closure in @closures {
          <span class="label" style.grid-row="{i + 2}">
            {schedule.streets.name_of(closure.section_id)}
          </span>
          <Bar closure={closure} shown={@shown} row={i + 2}/>
        }
        if @closures.is_empty() {
          <p class="none muted">"Nothing is closed in these weeks."</p>
        }
      </div>
    </div>
  </div>
}

// The first column has the sections' names, so the days start at the second.
view Bar(closure: Closure, shown: Span, row: Int) {
  live from = max(closure.days.first, shown.first) - shown.first + 2
  live to = min(closure.days.last, shown.last) - shown.first + 3

  <span
    class="bar"
    class.held={not closure.is_confirmed}
    role="img"
    aria-label="{closure.days.text()}{if closure.is_confirmed { "" } else { ", on hold" }}"
    style.grid-row="{row}"
    style.grid-column="{@from} / {@to}"
  >
    if not closure.is_confirmed { "On hold" }
  </span>
}
