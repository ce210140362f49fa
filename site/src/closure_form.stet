// Chooses a closure's section and days, and shows what it would do before it's requested.
import calls
import time
import ../../share/closure { Closure, Work }
import ../../share/days
import ../../share/days { Span }
import ../../share/streets { Streets }
import ../../src/closures { Schedule }
import ../../src/outlook { Impact, Preview, Shortfall }
import ./layout { Field }
import ./street_map { StreetMap }

// `saved` is the closure that's being changed, if any.
pub view ClosureForm(
  schedule: Schedule,
  saved: Closure? = none,
  initial_days: Span,
  on.save: Work,
) {
  var section_id = saved?.section_id else ""
  var first: time.Date? = days.date(initial_days.first)
  var last: time.Date? = days.date(initial_days.last)
  live wanted = work_of(@section_id, @first, @last)

  // Moving the start keeps the length, which is what a postponement usually wants.
  fn move_start(date: time.Date?) {
    if date is some(to) and @first is some(from) {
      @last = @last?.plus_days(time.days_between(from, to))
    }

    @first = date
  }

  <form class="stack full" on.submit={if @wanted is some(work) { await on.save(work) }}>
    <div class="fields">
      <label>
        "Section"
        <select value={edit @section_id} disabled={saved is not none}>
          <option value="">"Choose one"</option>
          for id in schedule.streets.ids_by_name() {
            <option value={id}>{schedule.streets.name_of(id)}</option>
          }
        </select>
      </label>
      <label>
        "First day, from 7 am"
        <input
          type="date"
          value={@first}
          on.change={move_start(value)}
          disabled={saved?.phase(schedule.today) == :under_way}
        />
      </label>
      <Field label="Last day, until 6 pm" type="date" value={edit @last}/>
    </div>
    if @wanted is some(work) {
      <Outlook
        streets={schedule.streets}
        saved={saved}
        work={work}
        on.pick={@section_id = value}
        on.postpone={(@first, @last) = (days.date(value.first), days.date(value.last))}
      />
    } else {
      <p class="alert" role="status">
        if @section_id.is_empty() {
          "Choose a section, or click one on the map, to see who would be cut off."
        } else {
          "Enter a first day, and a last day that isn't before it."
        }
      </p>
      <StreetMap
        streets={schedule.streets}
        is_clickable={saved is none}
        on.pick={if saved is none { @section_id = value }}
      />
    }
  </form>
}

fn work_of(section_id: Text, first: time.Date?, last: time.Date?) -> Work? {
  (from, to) = ((try first).day_number(), (try last).day_number())
  if section_id.is_empty() or to < from { return none }
  Work { section_id, days: Span { first: from, last: to } }
}

view Outlook(streets: Streets, saved: Closure?, work: Work, on.pick: Text, on.postpone: Span) {
  live latest = Server.outlook.preview(saved?.id, work.section_id, work.days)
  live preview = calls.keep_previous(@latest)
  live impact = if @preview.value is some(:fits(found, _) | :short(found, _, _)) {
    some(copy found)
  } else {
    none
  }

  <div class="stack" role="status" aria-busy={@latest is none}>
    match @preview.value {
      none => <p class="alert">"Checking the parking…"</p>
      some(:objection(reason)) => <p class="alert danger">{reason}</p>
      some(:short(_, shortfall, _)) => <Short
        streets={streets}
        shortfall={shortfall}
        on.postpone={on.postpone(value)}
      />
      some(:fits(found, unregistered)) => <div class="alert success notice">
        ending = if found.rides > 0 { ", or a ride that they've agreed to." } else { "." }
        <p>
          if unregistered == 0 {
            <strong>"Nobody is stranded."</strong>
            " Every car that's cut off has a space within its household's walk{ending}"
          } else {
            "Every registered car that's cut off has a space within its household's walk{ending}"
          }
        </p>
        if saved is none {
          <button class="primary">"Request this closure"</button>
        } else if saved?.is_confirmed == false {
          <button class="primary">"Request it again"</button>
        } else if saved?.days != work.days {
          <button class="primary">"Save the new days"</button>
        }
      </div>
    }
    if @preview.value is some(:fits(_, count) | :short(_, _, count)) and count > 0 {
      <p class="alert warning">
        "{count.with_noun("resident hasn't", "residents haven't")} registered, so no parking is planned for them."
      </p>
    }
  </div>
  if @impact is some(impact) { <Figures streets={streets} impact={impact}/> }
  <StreetMap
    streets={streets}
    day={@impact?.day else work.days.first}
    closed={@impact?.closed else [copy work.section_id]}
    taken={@impact?.taken else Map()}
    is_clickable={saved is none}
    on.pick={if saved is none { on.pick(value) }}
  />
}

view Short(streets: Streets, shortfall: Shortfall, on.postpone: Span) {
  live sections = shortfall.full_places.filter(id => not streets.lots.has(id))
  live lots = shortfall.full_places.filter(id => streets.lots.has(id))

  <div class="alert danger notice">
    <div class="stack tight">
      <p><strong>"This can't be confirmed."</strong> " {shortfall.reason}"</p>
      if not shortfall.addresses.is_empty() {
        <p>"Left without a space: {shortfall.addresses.join("; ")}."</p>
      }
      if shortfall.full_places.is_empty() { <p>"No open section is within their walk."</p> }
      if not @sections.is_empty() {
        <p>"More spare spaces would help on {streets.names(@sections).join(" or ")}."</p>
      }
      if not @lots.is_empty() {
        <p>"More spaces would help at {streets.names(@lots).join(" or ")}."</p>
      }
      if not shortfall.fits_alone {
        <p>"Other days won't help, since it doesn't fit even by itself."</p>
      }
      if shortfall.objection is some(reason) { <p>{reason}</p> }
    </div>
    if shortfall.later is some(later) {
      <button type="button" on.click={on.postpone(later)}>"Try {later.text()}"</button>
    }
  </div>
}

pub view Figures(streets: Streets, impact: Impact) {
  <dl class="stats">
    <div>
      <dt>"Closed on {days.text(impact.day)}"</dt>
      <dd class="names">
        if impact.closed.is_empty() { "Nothing" } else { {streets.names(impact.closed).join(", ")} }
      </dd>
    </div>
    <div><dt>"Homes cut off"</dt><dd>"{impact.homes}"</dd></div>
    <div><dt>"Of those, beyond the work"</dt><dd>"{impact.homes_beyond}"</dd></div>
    <div><dt>"Cars to park"</dt><dd>"{impact.cars}"</dd></div>
    if not streets.lots.is_empty() {
      <div><dt>"Cars in lots"</dt><dd>"{impact.in_lots}"</dd></div>
      <div><dt>"Rides"</dt><dd>"{impact.rides}"</dd></div>
    }
  </dl>
}
