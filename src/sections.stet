// The sections of street that the board lists.
import server/backend { User }
import ../share/streets { Section }
import ./access
import ./state { State }

export query list(user: User, db: State) -> List<Section> {
  access.permit(user, :look_around)
  db.sections.all().values()
}
