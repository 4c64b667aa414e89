// Setting up an exchange, and changing it.
import calls { Edit, Seen }
import codec
import time
import server/backend { After, Tx, User }
import ../share/calendar { is_over_everywhere }
import ../share/limits { max_exchanges_organized }
import ./access
import ./account
import ./draws { Roster }
import ./invitations
import ./rows { Exchange, JoinLink, Membership }
import ./state { State }

pub type Details = rows.Details

// Returns the new exchange's id.
export mutation create(_user: User, details: Details) -> After<NewExchange, Text> {
  After(NewExchange(details))
}

pub data NewExchange { id: Text, code: Text, details: Details }

pub fn NewExchange.new(details: Details) -> NewExchange {
  NewExchange { id: codec.hex(Random.bytes(10)), code: invitations.new_code(), details }
}

// Returns the row to save, if this user may set it up now.
pub fn NewExchange.checked(self, db: State, user: User, now: Moment) -> Exchange {
  check_not_past(@details.day, now)
  if not can_organize_more(db, user.id) {
    fail calls.invalid(
      "You can organize up to {max_exchanges_organized} exchanges. Delete an old one first."
    )
  }

  Exchange { details: @details, organizer_id: user.id, link: JoinLink { code: @code } }
}

pub NewExchange is backend.Change {
  fn save(self, user: User, edit db: State, edit tx: Tx) -> Text {
    db.exchanges.insert(@id, @checked(db, user, tx.now))
    db.memberships.put((@id, user.id), Membership { name: account.name_of(db, user) })
    @id
  }
}

pub fn can_organize_more(db: State, user_id: Str) -> Bool {
  db.exchanges.count_by(it => it.organizer, user_id) < max_exchanges_organized
}

export mutation update(
  user: User,
  edit db: State,
  edit tx: Tx,
  id: Text,
  change: Edit<Details>,
) -> Details {
  saved = access.organizer(db, user, id).exchange
  details = change.over(saved.details)
  if details.day != saved.details.day { check_not_past(details.day, tx.now) }
  db.exchanges.put(id, Exchange { ..saved, details })
  details
}

export mutation delete(user: User, edit db: State, seen: Seen<Roster>) {
  id = seen.value.exchange_id
  seen.check_unchanged(Roster(access.organizer(db, user, id), db.group(id)))
  erase(edit db, id)
}

fn erase(edit db: State, id: Text) {
  db.exchanges.remove(id)
  db.draws.remove(id)
  db.earlier_draws.remove(id)
  _ = db.memberships.remove_range(:under(id))
  _ = db.answers.remove_range(:under(id))
  _ = db.wish_lists.remove_range(:under(id))
  _ = db.exclusions.remove_range(:under(id))
  _ = db.gifts.remove_range(:under(id))
  _ = db.absences.remove_range(:under(id))
  _ = db.notes.remove_range(:under(id))
}

fn check_not_past(day: time.Date, now: Moment) {
  if is_over_everywhere(day, now) {
    fail calls.invalid("That day has already passed.", field: "day")
  }
}
