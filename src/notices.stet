// The mail that tells a household of its moves, the crew of each change to a closure, and a
// closure's requesters that it's on hold. Jobs run in any order, so a mail's words are chosen as
// it's sent, and are never out of date.
import error
import json { Json }
import smtp
import server/backend { Tx }
import server/jobs
import server/mail
import ../share/closure { works_of }
import ../share/days { Day, Span }
import ../share/moves { CarStays, moves_for }
import ../share/parking { Stay }
import ./access
import ./mail_settings
import ./mail_settings { Mailer }
import ./roles { Role }
import ./state { database, State }

pub type Notice =
  | moves_changed(household_id: Text)
  | move_tonight(household_id: Text)
  | on_hold(closure_id: Text)  // Only an earlier release queues this, for the one requester.
  | held(closure_id: Text, user_id: Text)
  | closure_changed(earlier: Booking, user_id: Text)

pub Notice is Json { is_saved = true }

// A closure as the crew last knew it. Both it and its section may be gone when the mail is sent.
pub data Booking { closure_id: Text, section_id: Text, section_name: Text, days: Span }

pub Booking is Json

data Notices {}

Notices is jobs.Queue {
  name = "notices"
  Value = Notice
}

// It's sent once the change has been saved.
pub fn queue(edit tx: Tx, notice: Notice) { Notices {}.add(edit tx, "neighborhood", notice) }

const reminder_hour = 12

// Runs every hour, and reminds those who have a car to move that evening, once a day.
pub fn remind(edit db: State, edit tx: Tx) {
  today = db.today(tx.now)
  if db.reminded_on == today or db.local_time(tx.now).time.hour < reminder_hour { return }
  db.reminded_on = today
  moving = access.current_plan(db, tx.now).cars.filter(car => moves_tonight(car.stays, today))
  for id in Set.of(moving.map(car => car.household_id)) { queue(edit tx, :move_tonight(id)) }
}

fn moves_tonight(stays: [Stay], today: Day) -> Bool {
  moves_for(stays, today).any(move => move.day == today + 1)
}

// Sends the notices until the server stops. account_mail.stet logs what's wrong with the settings.
pub fn send_all() {
  (mailer, site_url) = (mail_settings.mailer(), mail_settings.site_url()) catch _ { return }
  Notices {}.run_calls(database, :one_peer, job => {
    if write(database.state(), Clock.now(), site_url, job.value) is some(letter) {
      send(mailer, letter)
    }
  })
}

data Letter { user_id: Text, subject: Text, text: Text }

// Returns none if the notice no longer applies.
fn write(db: State, now: Moment, site_url: Href, notice: Notice) -> Letter? {
  match notice {
    :moves_changed(id) | :move_tonight(id) => about_moves(db, now, site_url, id)
    :on_hold(id) => about_hold(db, site_url, id, try db.closures.get(id)?.requester_id)
    :held(id, user_id) => about_hold(db, site_url, id, user_id)
    :closure_changed(earlier, user_id) => about_change(db, site_url, earlier, user_id)
  }
}

fn about_moves(db: State, now: Moment, site_url: Href, id: Text) -> Letter? {
  if not db.households.has(id) { return none }
  today = db.today(now)
  cars = access.cars_to_mail(db, id, today)
  subject = if cars.any(car => moves_tonight(car.stays, today)) {
    "Please move your car this evening"
  } else {
    "Where to park during the repaving"
  }

  listed = cars.map(car => describe(db, car, today)).join("\n\n")
  link: Href = "{site_url}/cars"
  closing = """
    This replaces any earlier mail. If a car is in a space that's no longer listed, please move it.
    See it on a map, and tell the board that you've seen it:
    """
  Letter { user_id: id, subject, text: "{listed}\n\n{closing}\n{link}\n" }
}

fn describe(db: State, car: CarStays, today: Day) -> Text {
  streets = db.streets()
  lines = moves_for(car.stays, today).map(move => "- {move.when(today)}: {move.what(streets)}")
  "{car.name}\n{lines.join("\n")}"
}

fn about_hold(db: State, site_url: Href, id: Text, user_id: Text) -> Letter? {
  closure = try db.closures.get(id)
  if closure.is_confirmed { return none }
  name = db.streets().name_of(closure.section_id)
  others = still_on(db, closure.section_id, closure.days)
  link: Href = "{site_url}/closures/{id}"
  Letter {
    user_id,
    subject: "A closure is on hold",
    text: "The closure of {name} is on hold. Please don't close {name} for {closure.days.text()}. A change has left a car with no space.{others} See what would help:\n{link}\n",
  }
}

fn about_change(db: State, site_url: Href, earlier: Booking, user_id: Text) -> Letter? {
  id = earlier.closure_id
  closure = db.closures.get(id) else return about_cancel(db, site_url, earlier, user_id)
  if not closure.is_confirmed { return about_hold(db, site_url, id, user_id) }
  name = db.streets().name_of(closure.section_id)
  replaced = if closure.days == earlier.days {
    ""
  } else {
    " Those days replace {earlier.days.text()}."
  }

  link: Href = "{site_url}/closures/{id}"
  Letter {
    user_id,
    subject: "A closure is on",
    text: "The closure of {name} is on for {closure.days.text()}.{replaced} See it here:\n{link}\n",
  }
}

fn about_cancel(db: State, site_url: Href, earlier: Booking, user_id: Text) -> Letter {
  others = still_on(db, earlier.section_id, earlier.days)
  link: Href = "{site_url}/"
  Letter {
    user_id,
    subject: "A closure is off",
    text: "The closure of {earlier.section_name} is off for {earlier.days.text()}.{others} See the schedule:\n{link}\n",
  }
}

// A closure that's off or on hold may have been replaced, and the crew mustn't stay away from that.
fn still_on(db: State, section_id: Text, dates: Span) -> Text {
  works_of(db.all_closures())
    .filter(work => work.section_id == section_id and work.days.overlaps(dates))
    .map(work => " Another closure of it still goes ahead, for {work.days.text()}.")
    .join("")
}

// If this fails, it's called again later.
fn send(mailer: Mailer, letter: Letter) {
  member = database.members().get(letter.user_id) else return
  if member.disabled or member.role == Role.newcomer.rank() { return }
  address =
    smtp.Address.parse_international(member.name) else fail jobs.give_up(error.other("bad address"))
  message = smtp.Mail {
    sender: smtp.Mailbox { name: "", address: mailer.sender },
    to: [smtp.Mailbox { name: "", address }],
    subject: letter.subject,
    text: letter.text,
  }

  with mail.Transport = mailer.relay { jobs.require_sent(mail.try_send("", message)) }
}
