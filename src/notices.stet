// The mail that tells a household of its moves, and a closure's requesters that it's on hold.
// A job holds only ids, and its words are chosen as it's sent, so they're never out of date.
import error
import json { Json }
import smtp
import server/backend { Tx }
import server/jobs
import server/mail
import ../share/days { Day }
import ../share/moves { CarStays, moves_for }
import ../share/parking { Stay }
import ./access
import ./mail_settings
import ./mail_settings { Mailer }
import ./roles { Role }
import ./state { database, State }

pub type Notice =
  | moves_changed(household_id: Text)
  | move_tonight(household_id: Text)
  | on_hold(closure_id: Text)  // Only an earlier release queues this, for the one requester.
  | held(closure_id: Text, user_id: Text)

pub Notice is Json { is_saved = true }

data Notices {}

Notices is jobs.Queue {
  name = "notices"
  Value = Notice
}

// It's sent once the change has been saved.
pub fn queue(edit tx: Tx, notice: Notice) { Notices {}.add(edit tx, "neighborhood", notice) }

const reminder_hour = 12

// Runs every hour, and reminds those who have a car to move that evening, once a day.
pub fn remind(edit db: State, edit tx: Tx) {
  today = db.today(tx.now)
  if db.reminded_on == today or db.local_time(tx.now).time.hour < reminder_hour { return }
  db.reminded_on = today
  moving = access.current_plan(db, tx.now).cars.filter(car => moves_tonight(car.stays, today))
  for id in Set.of(moving.map(car => car.household_id)) { queue(edit tx, :move_tonight(id)) }
}

fn moves_tonight(stays: [Stay], today: Day) -> Bool {
  moves_for(stays, today).any(move => move.day == today + 1)
}

// Sends the notices until the server stops. account_mail.stet logs what's wrong with the settings.
pub fn send_all() {
  (mailer, site_url) = (mail_settings.mailer(), mail_settings.site_url()) catch _ { return }
  Notices {}.run_calls(database, :one_peer, job => {
    if write(database.state(), Clock.now(), site_url, job.value) is some(letter) {
      send(mailer, letter)
    }
  })
}

data Letter { user_id: Text, subject: Text, text: Text }

// Returns none if the notice no longer applies.
fn write(db: State, now: Moment, site_url: Href, notice: Notice) -> Letter? {
  match notice {
    :moves_changed(id) | :move_tonight(id) => about_moves(db, now, site_url, id)
    :on_hold(id) => about_hold(db, site_url, id, try db.closures.get(id)?.requester_id)
    :held(id, user_id) => about_hold(db, site_url, id, user_id)
  }
}

fn about_moves(db: State, now: Moment, site_url: Href, id: Text) -> Letter? {
  if not db.households.has(id) { return none }
  today = db.today(now)
  cars = access.cars_to_mail(db, id, today)
  subject = if cars.any(car => moves_tonight(car.stays, today)) {
    "Please move your car this evening"
  } else {
    "Where to park during the repaving"
  }

  listed = cars.map(car => describe(db, car, today)).join("\n\n")
  link: Href = "{site_url}/cars"
  closing = """
    This replaces any earlier mail. If a car is in a space that's no longer listed, please move it.
    See it on a map, and tell the board that you've seen it:
    """
  Letter { user_id: id, subject, text: "{listed}\n\n{closing}\n{link}\n" }
}

fn describe(db: State, car: CarStays, today: Day) -> Text {
  streets = db.streets()
  lines = moves_for(car.stays, today).map(move => "- {move.when(today)}: {move.what(streets)}")
  "{car.name}\n{lines.join("\n")}"
}

fn about_hold(db: State, site_url: Href, id: Text, user_id: Text) -> Letter? {
  closure = try db.closures.get(id)
  if closure.is_confirmed { return none }
  name = db.streets().name_of(closure.section_id)
  link: Href = "{site_url}/closures/{id}"
  Letter {
    user_id,
    subject: "A closure is on hold",
    text: "Please don't close {name} for {closure.days.text()}. A change has left a car with no space. See what would help:\n{link}\n",
  }
}

// If this fails, it's called again later.
fn send(mailer: Mailer, letter: Letter) {
  member = database.members().get(letter.user_id) else return
  if member.disabled or member.role == Role.newcomer.rank() { return }
  address =
    smtp.Address.parse_international(member.name) else fail jobs.give_up(error.other("bad address"))
  message = smtp.Mail {
    sender: smtp.Mailbox { name: "", address: mailer.sender },
    to: [smtp.Mailbox { name: "", address }],
    subject: letter.subject,
    text: letter.text,
  }

  with mail.Transport = mailer.relay { jobs.require_sent(mail.try_send("", message)) }
}
