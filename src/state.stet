// What the server saves, and the rules that it follows. Rows are held in memory, and each change is
// synced to a log on disk before the reply is sent.
import tzdata
import zone
import server/members
import server/private_rows { Private }
import server/saved_state
import server/store
import ../share/days { Day, Span }
import ../share/closure { Closure }
import ../share/parking { Stay }
import ../share/household { Household }
import ../share/lot { Lot }
import ../share/streets { Section, Streets }
import ../share/travel
import ./announcing
import ./planning/plan { Reservation }
import ./rules
import ./roles { Role }

// A form shows the message that follows each `where`.
pub type UserName = Text
  where not it.is_blank() and it.char_count() <= 100, "Enter a name of up to 100 characters."

pub type Contact = Text where it.char_count() <= 200, "Keep it to 200 characters."

// One that isn't confirmed is on hold, and closes nothing.
pub data SavedClosure {
  section_id: Text,
  days: Span,
  is_confirmed: Bool,
  requester_id: Text,
  rescheduler_ids: List<Text> = [],  // The others who have changed its days, or asked for it again.
}

// Any of them may have booked the crew, so each is told of a hold.
pub fn SavedClosure.requesters(self) -> List<Text> { [copy @requester_id] + @rescheduler_ids }

// The closure with new days, or off hold. Whoever did that is now among its requesters.
pub fn SavedClosure.confirmed_for(self, days: Span, user_id: Text) -> SavedClosure {
  var confirmed = SavedClosure { ..self, days, is_confirmed: true }
  if user_id != @requester_id and not @rescheduler_ids.has(user_id) {
    confirmed.rescheduler_ids.push(user_id)
  }

  confirmed
}

pub type State {
  // By user id. Show these to others, and not email addresses.
  pub names: store.Table<Text, UserName> = store.Table(),
  pub sections: store.Table<Text, Section> = store.Table(),  // by id
  pub entrance: Text = "",
  pub lots: store.Table<Text, Lot> = store.Table(),  // by id
  pub time_zone: Text? = none,
  pub board_contact: Contact = "",

  // The last day that had reached 6 pm when the time zone was set. Cars may have moved by then.
  pub evening_reached: Int = 0,

  // By the id of the account that registered it. Only access.stet can look inside one.
  pub households: store.Table<Text, Private<Household>, store.InMemory, HouseholdIndexes> =
    store.Table(),

  pub closures: store.Table<Text, SavedClosure> = store.Table(),  // by id

  // Each car's parking, by its household's id and its own.
  pub stays: store.Table<(Text, Int), Private<List<Stay>>> = store.Table(),

  // The spaces that a car may still be in, though its stays have changed. The keys are the same.
  pub reserved: store.Table<(Text, Int), Private<List<Reservation>>> = store.Table(),

  // The households that haven't seen a change to their stays, with the last day that it's about.
  pub unseen: store.Table<Text, Day> = store.Table(),
  pub reminded_on: Day = 0,
}

pub data HouseholdIndexes { section: store.Index<Text> }

pub HouseholdIndexes is store.Indexes<Text, Private<Household>> {
  fn add_keys(edit self, _id: Text, row: Private<Household>) {
    @section.add(row.read_for_index(@section).section_id)
  }
}

pub State is store.Tables

pub fn State.streets(self) -> Streets {
  claim result.entrance == @entrance
  claim every id: Text { result.sections.get(id) == @sections.row(id) }
  claim every id: Text { result.lots.get(id) == @lots.row(id) }

  Streets { sections: @sections.all().to_map(), entrance: @entrance, lots: @lots.all().to_map() }
}

// In the order that they were first requested.
pub fn State.all_closures(self) -> List<Closure> {
  claim every closure in result {
    @closures.row(closure.id) is some(saved)
      and closure.section_id == saved.section_id
      and closure.days == saved.days
      and closure.is_confirmed == saved.is_confirmed
  }

  claim every id: Text {
    if @closures.row(id) is some(saved) { result.has(saved.shown(id)) }
  }

  @closures.all().map(row => row.value().shown(row.key()))
}

pub fn SavedClosure.shown(self, id: Str) -> Closure {
  Closure { id, section_id: @section_id, days: @days, is_confirmed: @is_confirmed }
}

// This goes by UTC until the board has chosen a time zone.
pub fn State.local_time(self, now: Moment) -> zone.LocalTime {
  (tzdata.load(@time_zone else "") else zone.Zone.new_utc()).to_local(now)
}

pub fn State.today(self, now: Moment) -> Day { @local_time(now).date.day_number() }

// The last day that has reached 6 pm, when its work is over and cars move for the next.
pub fn State.last_evening(self, now: Moment) -> Int {
  by_the_clock = if @local_time(now).time.hour >= 18 { @today(now) } else { @today(now) - 1 }
  max(by_the_clock, @evening_reached)
}

pub fn State.is_evening(self, now: Moment) -> Bool { @last_evening(now) >= @today(now) }

pub fn State.has_news(self, household_id: Text, now: Moment) -> Bool {
  @unseen.get(household_id) is some(last) and last >= @today(now)
}

pub fn State.homes_on(self, section_id: Text) -> Int {
  @households.count_by(it => it.section, section_id)
}

pub const database = saved_state.Database<State>.new()

// Users sign in with an email address that they've shown is theirs. Their session is in a cookie.
pub const store_options: saved_state.Options = saved_state.Options {
  members: members.Options {
    token_transport: :cookie,
    names: :confirmed_emails,
    // So that someone who leaves the board can be removed from it by the others.
    top_role: Role.board.rank(),
  },
}

pub State is saved_state.Stored {
  keeps_members = true
  keeps_jobs = true
  staff_role = Role.board.rank()  // The lowest rank for an export that takes `Staff`.

  fn add_to_change(before: State, edit after: State, edit tx: saved_state.Tx) {
    announcing.announce(before, after, edit tx)
  }

  // This runs after every change, whichever mutation, job or sign-up made it. If a rule is broken,
  // nothing is saved. To add a rule, copy one of these, and test it in state.tests.
  fn rules(before: State, after: State, edit tx: saved_state.Tx) {
    // A new table won't compile until it's listed here. Give it a rule, or write `name: _`.
    State {
      names,
      sections: _,
      entrance: _,
      lots: _,
      time_zone,
      board_contact,
      evening_reached,
      households,
      closures,
      stays,
      reserved,
      unseen,
      reminded_on,
    } = after

    is_board = tx.role >= Role.board.rank()
    only_own_name = names.all_changes(before.names, (member_id, _, _) => member_id == tx.user_id)
    tx.guard_rule("only the board can set someone else's name", is_board or only_own_name)

    same_streets = rules.has_same_streets(before, after)
    kept_streets = tx.keeps_rule("only the board changes the streets", is_board or same_streets)
    proved require kept_streets

    same_settings = time_zone == before.time_zone
      and board_contact == before.board_contact
      and evening_reached == before.evening_reached
    kept_settings = tx.keeps_rule("only the board changes the settings", is_board or same_settings)
    proved require kept_settings

    only_own_household = households.all_changes(before.households, (id, _, new_row) => {
      if new_row is some(row) { id == tx.user_id and row.owner == id } else { is_board }
    })

    kept_households = tx.keeps_rule(
      "residents change only their own household, and the board can only remove one",
      only_own_household,
    )
    proved require kept_households

    is_manager = is_board or tx.role == Role.contractor.rank()
    only_holds = closures.all_changes(before.closures, (_, old_row, new_row) => {
      old_row is some(closure) and new_row == SavedClosure { ..closure, is_confirmed: false }
    })

    kept_closures = tx.keeps_rule(
      "anyone but the contractor and the board can only cause a hold",
      is_manager or only_holds,
    )
    proved require kept_closures

    today = after.today(tx.now)
    has_notice = closures.all_changes(before.closures, (_, old_row, new_row) => {
      rules.gives_notice(old_row, new_row, today)
    })

    kept_notice = tx.keeps_rule("a closure has a full day's notice", has_notice)
    proved require kept_notice

    keeps_begun = closures.all_changes(before.closures, (_, old_row, new_row) => {
      rules.respects_work_begun(old_row, new_row, today)
    })

    kept_begun =
      tx.keeps_rule("a closure that has begun is never canceled or put on hold", keeps_begun)
    proved require kept_begun

    stays_begun = rules.keeps_work_begun(before, before.today(tx.now), today)
    kept_start = tx.keeps_rule("no change of the date undoes a closure's start", stays_begun)
    proved require kept_start

    stays_evening = after.last_evening(tx.now) >= before.last_evening(tx.now)
    kept_evening = tx.keeps_rule("no change takes back an evening that has begun", stays_evening)
    proved require kept_evening

    // Parking is only remembered for yesterday, and only kept firm through tomorrow.
    stays_near = today >= min(before.today(tx.now), before.last_evening(tx.now))
    kept_date = tx.keeps_rule("the date never goes back past an evening that has begun", stays_near)
    proved require kept_date

    ends_in_time = not after.is_evening(tx.now)
      or closures.all_changes(before.closures, (_, old_row, new_row) => {
        not rules.runs_past(old_row, new_row, today)
      })

    kept_end = tx.keeps_rule("from 6 pm on its last day, a closure can't run longer", ends_in_time)
    proved require kept_end

    knows_requesters = closures.all_changes(before.closures, (_, old_row, new_row) => {
      rules.remembers_requesters(old_row, new_row, tx.user_id)
    })

    kept_requesters = tx.keeps_rule("a closure remembers all who asked for it", knows_requesters)
    proved require kept_requesters

    has_own_stays = stays.all_changes(before.stays, (key, _, new_row) => {
      new_row is not some(row) or row.owner == key.0
    })

    kept_stays = tx.keeps_rule("a car's stays belong to its household", has_own_stays)
    proved require kept_stays

    has_own_reservations = reserved.all_changes(before.reserved, (key, _, new_row) => {
      new_row is not some(row) or row.owner == key.0
    })

    kept_reservations =
      tx.keeps_rule("a car's reservations belong to its household", has_own_reservations)
    proved require kept_reservations

    only_own_news = unseen.all_changes(before.unseen, (id, old_last, new_last) => {
      id == tx.user_id or not households.has(id) or rules.is_still_news(old_last, new_last)
    })

    kept_news = tx.keeps_rule("only a household can say that it has seen its moves", only_own_news)
    proved require kept_news

    by_the_job = reminded_on == before.reminded_on or (tx.user_id == "" and reminded_on == today)
    kept_reminders = tx.keeps_rule("no user can mark the day's reminders as sent", by_the_job)
    proved require kept_reminders

    // The rest look inside private rows, which they can't if one has the wrong owner.
    if tx.broken_rule is not none { return }
    tx.guard_rule("nobody is stranded", rules.strands_nobody(before, after, tx.now))
    tx.guard_rule(
      "a space for today or tomorrow isn't taken away",
      rules.keeps_promises(before, after, tx.now),
    )

    tx.guard_rule(
      "a space that a car may be in is kept for it",
      rules.respects_reservations(before, after, tx.now),
    )

    tx.guard_rule("no car is trapped overnight", rules.traps_no_car(before, after, tx.now))
    tx.guard_rule("a change of moves is news", rules.makes_changes_news(before, after, tx.now))
  }

  // These run after every change too, and on all the rows when a new release starts.
  fn invariants(before: State, after: State, edit checks: saved_state.Checks) {
    checks.guard_rule("every home and closure is on a listed section", rules.has_no_strays(after))

    is_closed_once = after.closures.all_changes(before.closures, (id, _, new_row) => {
      new_row is not some(closure) or not rules.clashes(after, id, closure)
    })

    checks.guard_rule("a section has one confirmed closure at a time", is_closed_once)

    if not rules.has_same_streets(before, after) {
      streets = after.streets()
      checks.guard_rule(
        "a lot is no section, and is only beside a listed one",
        rules.has_sound_lots(streets),
      )
      checks.guard_rule("a join goes both ways", rules.joins_go_both_ways(streets))
      checks.guard_rule(
        "every section leads to the entrance",
        travel.cut_off(streets, []).is_empty(),
      )
    }
  }
}
