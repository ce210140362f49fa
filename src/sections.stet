// The sections of street that the board lists.
import server/backend { User }
import ../share/streets { Section }
import ./state { State }

export query list(_user: User, db: State) -> List<Section> { db.sections.all().values() }
