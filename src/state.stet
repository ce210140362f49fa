// What the server saves, and the rules that it follows. Rows are held in memory, and each change is
// synced to a log on disk before the reply is sent.
import tzdata
import zone
import server/members
import server/private_rows { Private }
import server/saved_state
import server/store
import ../share/days { Day, Span }
import ../share/closure { Closure }
import ../share/parking { Stay }
import ../share/household { Household }
import ../share/lot { Lot }
import ../share/streets { Section, Streets }
import ./announcing
import ./planning/plan { Reservation }
import ./roles { Role }
import ./rules/consistency
import ./rules/dates
import ./rules/ownership
import ./rules/permissions
import ./rules/spaces

// A form shows the message that follows each `where`.
pub type UserName = Text
  where not it.is_blank() and it.char_count() <= 100, "Enter a name of up to 100 characters."

pub type Contact = Text where it.char_count() <= 200, "Keep it to 200 characters."

// One that isn't confirmed is on hold, and closes nothing.
pub data SavedClosure {
  section_id: Text,
  days: Span,
  is_confirmed: Bool,
  requester_id: Text,
  rescheduler_ids: List<Text> = [],  // The others who have changed its days, or asked for it again.
}

// Any of them may have booked the crew, so each is told of a hold.
pub fn SavedClosure.requesters(self) -> List<Text> {
  claim every id: Text {
    result.has(id) == (id == @requester_id or @rescheduler_ids.has(id))
  }

  [copy @requester_id] + @rescheduler_ids
}

// The closure with new days, or off hold. Whoever did that is now among its requesters.
pub fn SavedClosure.confirmed_for(self, days: Span, user_id: Text) -> SavedClosure {
  var confirmed = SavedClosure { ..self, days, is_confirmed: true }
  if user_id != @requester_id and not @rescheduler_ids.has(user_id) {
    confirmed.rescheduler_ids.push(user_id)
  }

  confirmed
}

pub type State {
  // By user id. Show these to others, and not email addresses.
  pub names: store.Table<Text, UserName> = store.Table(),
  pub sections: store.Table<Text, Section> = store.Table(),  // by id
  pub entrance: Text = "",
  pub lots: store.Table<Text, Lot> = store.Table(),  // by id
  pub time_zone: Text? = none,
  pub board_contact: Contact = "",

  // The last day that had reached 6 pm when the time zone was set. Cars may have moved by then.
  pub evening_reached: Int = 0,

  // By the id of the account that registered it. Only access.stet can look inside one.
  pub households: store.Table<Text, Private<Household>, store.InMemory, HouseholdIndexes> =
    store.Table(),

  pub closures: store.Table<Text, SavedClosure> = store.Table(),  // by id

  // Each car's parking, by its household's id and its own.
  pub stays: store.Table<(Text, Int), Private<List<Stay>>> = store.Table(),

  // The spaces that a car may still be in, though its stays have changed. The keys are the same.
  pub reserved: store.Table<(Text, Int), Private<List<Reservation>>> = store.Table(),

  // The households that haven't seen a change to their stays, with the last day that it's about.
  pub unseen: store.Table<Text, Day> = store.Table(),
  pub reminded_on: Day = 0,
}

pub data HouseholdIndexes { section: store.Index<Text> }

pub HouseholdIndexes is store.Indexes<Text, Private<Household>> {
  fn add_keys(edit self, _id: Text, row: Private<Household>) {
    @section.add(row.read_for_index(@section).section_id)
  }
}

pub State is store.Tables

pub fn State.streets(self) -> Streets {
  claim result.entrance == @entrance
  claim every id: Text { result.sections.get(id) == @sections.row(id) }
  claim every id: Text { result.lots.get(id) == @lots.row(id) }

  Streets { sections: @sections.all().to_map(), entrance: @entrance, lots: @lots.all().to_map() }
}

pub fn State.has_same_streets(self, before: State) -> Bool {
  @entrance == before.entrance
    and @sections.all_changes(before.sections, (_, _, _) => false)
    and @lots.all_changes(before.lots, (_, _, _) => false)
}

// In the order that they were first requested.
pub fn State.all_closures(self) -> List<Closure> {
  claim every closure in result {
    @closures.row(closure.id) is some(saved)
      and closure.section_id == saved.section_id
      and closure.days == saved.days
      and closure.is_confirmed == saved.is_confirmed
  }

  claim every id: Text {
    if @closures.row(id) is some(saved) { result.has(saved.shown(id)) }
  }

  @closures.all().map(row => row.value().shown(row.key()))
}

pub fn SavedClosure.shown(self, id: Str) -> Closure {
  Closure { id, section_id: @section_id, days: @days, is_confirmed: @is_confirmed }
}

// This goes by UTC until the board has chosen a time zone.
pub fn State.local_time(self, now: Moment) -> zone.LocalTime {
  (tzdata.load(@time_zone else "") else zone.Zone.new_utc()).to_local(now)
}

pub fn State.today(self, now: Moment) -> Day { @local_time(now).date.day_number() }

// The last day that has reached 6 pm, when its work is over and cars move for the next.
pub fn State.last_evening(self, now: Moment) -> Int {
  by_the_clock = if @local_time(now).time.hour >= 18 { @today(now) } else { @today(now) - 1 }
  max(by_the_clock, @evening_reached)
}

pub fn State.is_evening(self, now: Moment) -> Bool { @last_evening(now) >= @today(now) }

pub fn State.has_news(self, household_id: Text, now: Moment) -> Bool {
  @unseen.get(household_id) is some(last) and last >= @today(now)
}

pub fn State.homes_on(self, section_id: Text) -> Int {
  @households.count_by(it => it.section, section_id)
}

pub const database = saved_state.Database<State>.new()

// Users sign in with an email address that they've shown is theirs. Their session is in a cookie.
pub const store_options: saved_state.Options = saved_state.Options {
  members: members.Options {
    token_transport: :cookie,
    names: :confirmed_emails,
    // So that someone who leaves the board can be removed from it by the others.
    top_role: Role.board.rank(),
  },
}

pub State is saved_state.Stored {
  keeps_members = true
  keeps_jobs = true
  staff_role = Role.board.rank()  // The lowest rank for an export that takes `Staff`.

  fn add_to_change(before: State, edit after: State, edit tx: saved_state.Tx) {
    announcing.announce(before, after, edit tx)
  }

  // This runs after every change, whichever mutation, job or sign-up made it. If a rule is broken,
  // nothing is saved. To add a rule, copy one in rules/, and test it in state.tests.
  fn rules(before: State, after: State, edit tx: saved_state.Tx) {
    // A new table won't compile until it's listed here, as a reminder to give it a rule.
    State {
      names: _,
      sections: _,
      entrance: _,
      lots: _,
      time_zone: _,
      board_contact: _,
      evening_reached: _,
      households: _,
      closures: _,
      stays: _,
      reserved: _,
      unseen: _,
      reminded_on,
    } = after

    permissions.check(before, after, edit tx)
    dates.check_closures(before, after, edit tx)
    dates.check_clock(before, after, edit tx)
    ownership.check(before, after, edit tx)

    // The `proved require` lines in those are only passed on to each mutation because this function
    // has one of its own. So this rule stays here.
    by_the_job =
      reminded_on == before.reminded_on or (tx.user_id == "" and reminded_on == after.today(tx.now))
    kept_reminders = tx.keeps_rule("no user can mark the day's reminders as sent", by_the_job)
    proved require kept_reminders

    // These look inside private rows, which they can't if one has the wrong owner.
    if tx.broken_rule is none { spaces.check(before, after, edit tx) }
  }

  // These run after every change too, and on all the rows when a new release starts.
  fn invariants(before: State, after: State, edit checks: saved_state.Checks) {
    consistency.check(before, after, edit checks)
  }
}
