// What's left: the sections that have no confirmed closure, and what stands in the way of each.
import server/backend { Now, User }
import ../share/closure { notice_days }
import ../share/days { Day }
import ./access
import ./planning/lacking
import ./state { State }

// The fewest `cars` that would lack a space with just this section closed, and the fewest if
// everyone took rides. Only the board is given the addresses of the households `to_ask`.
pub data SectionLeft { key id: Text, name: Text, cars: Int, with_rides: Int, to_ask: List<Text> }

pub data Remaining { day: Day, sections: List<SectionLeft> }

// With no day chosen, it's for the first on which a closure could start.
export query list(user: User, db: State, now: Now, chosen: Day?) -> Remaining {
  claim if succeeds and not access.is_allowed(user, :oversee) {
    every section in result.sections { section.to_ask.is_empty() }
  }

  access.permit(user, :manage_closures)
  plan = access.current_plan(db, now)
  day = chosen else (plan.today + notice_days)
  left = plan.streets.ids_by_name().filter(id => not plan.works.any(work => work.section_id == id))
  sections = lacking.if_each_closed(plan, day, left).map(lack => SectionLeft {
    id: lack.section_id,
    name: plan.streets.name_of(lack.section_id),
    cars: lack.cars,
    with_rides: lack.with_rides,
    to_ask: if access.is_allowed(user, :oversee) {
      access.addresses(db, user, lack.to_ask).sorted()
    } else {
      []
    },
  })

  Remaining { day, sections }
}
