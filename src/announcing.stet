// Who is mailed when a closure changes. The store calls this for every change, so no mutation can
// leave the crew out.
import server/backend { Tx }
import server/members { Member }
import ../share/days { Day }
import ./notices
import ./notices { Booking, Notice }
import ./roles { Role }
import ./state { State }

// A closure that has finished goes when its section does, and that calls no work off.
spec fn has_changed(before: State, after: State, id: Text, today: Day) -> Bool {
  (was, is_now) = (before.closures.row(id)?.shown(id), after.closures.row(id)?.shown(id))
  was != is_now and (is_now is not none or was?.phase(today) != :finished)
}

pub fn announce(before: State, after: State, edit tx: Tx) {
  claim every id: Text {
    if has_changed(before, after, id, after.today((old tx).now)) { announce_one(id: id) called }
  }

  ids = changed_closures(before, after, after.today(tx.now))
  for at, id in ids {
    invariant every done in ids[..at] { announce_one(id: done) called }

    announce_one(before, after, edit tx, id)
  }
}

fn changed_closures(before: State, after: State, today: Day) -> List<Text> {
  claim every id: Text { result.has(id) == has_changed(before, after, id, today) }

  edited = after.all_closures().filter(it => before.closures.get(it.id)?.shown(it.id) != it)
  removed = before.all_closures().filter(it => not after.closures.has(it.id))
  (edited + removed.filter(it => it.phase(today) != :finished)).map(it => it.id)
}

spec fn is_told(user_id: Text, id: Text, due: [Notice]) -> Bool {
  any notice in due {
    notice is :closure_changed(earlier, to) and earlier.closure_id == id and to == user_id
  }
}

fn announce_one(before: State, after: State, edit tx: Tx, id: Text) {
  spec due = notices_due(before, after, id, (old tx).members.list().items, (old tx).user_id)
  claim every notice in due { notices.queue(notice: notice) called }

  for notice in notices_due(before, after, id, tx.members.list().items, tx.user_id) {
    notices.queue(edit tx, notice)
  }
}

fn notices_due(
  before: State,
  after: State,
  id: Text,
  everyone: [Member],
  maker_id: Text,
) -> List<Notice> {
  spec is_held = after.closures.row(id)?.is_confirmed == false
  claim every member in everyone {
    if member.role == Role.contractor.rank()
        and not member.disabled
        and (member.id != maker_id or is_held) {
      is_told(member.id, id, result)
    }
  }

  claim if after.closures.row(id) is some(saved) and is_held {
    every user_id in saved.requesters() {
      is_told(user_id, id, result) or result.has(Notice.held(id, user_id))
    }
  }

  earlier = booking_of(if before.closures.has(id) { before } else { after }, id)
  crew =
    everyone.filter(it => it.role == Role.contractor.rank() and not it.disabled).map(it => it.id)
  if after.closures.get(id) is some(saved) and not saved.is_confirmed {
    others = saved.requesters().filter(user_id => not crew.has(user_id))
    crew.map(user_id => Notice.closure_changed(earlier, user_id))
      + others.map(user_id => Notice.held(id, user_id))
  } else {
    crew
      .filter(user_id => user_id != maker_id)
      .map(user_id => Notice.closure_changed(earlier, user_id))
  }
}

fn booking_of(db: State, id: Text) -> Booking {
  closure = db.closures.get(id) else panic("the closure was there before or after its change")
  Booking {
    closure_id: id,
    section_id: closure.section_id,
    section_name: db.streets().name_of(closure.section_id),
    days: closure.days,
  }
}
