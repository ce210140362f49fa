// Who may see and do what. Queries and mutations ask these functions, and don't test the user
// themselves.
import calls
import server/backend { User }
import ./roles
import ./roles { Role }

pub type Action = look_around | keep_household | manage_closures | oversee

// The first row that matches wins. People on the board live here too, but the contractor doesn't.
table may(role: Role, action: Action) -> Bool {
  :board      | _                                => true
  :resident   | :look_around or :keep_household  => true
  :contractor | :look_around or :manage_closures => true
  _           | _                                => false
}

table refusal(action: Action) -> Str {
  :look_around     => "The board hasn't let you in yet."
  :keep_household  => "Only residents have a household here."
  :manage_closures => "Only the contractor and the board can plan closures."
  :oversee         => "Only the board can do that."
}

pub fn is_allowed(user: User, action: Action) -> Bool { may(roles.with_rank(user.role), action) }

pub fn permit(user: User, action: Action) {
  if not is_allowed(user, :look_around) {
    fail calls.forbidden(refusal(:look_around)).with_code("newcomer")
  }

  if not is_allowed(user, action) { fail calls.forbidden(refusal(action)) }
}
