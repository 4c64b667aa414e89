// Saying that you're ready, dropping out, and what the organizer can do to the list of people.
import calls
import server/backend { Tx, User }
import ../share/limits { max_exchanges_organized }
import ./absences
import ./access
import ./access { Viewer }
import ./exchanges
import ./news
import ./rows { Exchange }
import ./state { State }

export mutation set_ready(user: User, edit db: State, id: Text, is_ready: Bool) {
  _ = db.memberships.update(access.member(db, user, id).key(), membership => {
    membership.standing = if is_ready { :ready } else { :preparing }
  })
}

// An organizer who drops out goes on organizing.
export mutation leave(user: User, edit db: State, edit tx: Tx, id: Text) {
  drop_out(edit db, edit tx, id, access.member(db, user, id).id)
}

export mutation remove(user: User, edit db: State, edit tx: Tx, id: Text, person_id: Text) {
  organizer = access.organizer(db, user, id)
  check_other_member(db, organizer, person_id)
  var exchange = organizer.exchange
  exchange.link.barred_ids.push(person_id)
  db.exchanges.put(id, exchange)
  drop_out(edit db, edit tx, id, person_id)
  news.tell(db, edit tx, id, person_id, :removed)
}

export mutation hand_over(user: User, edit db: State, edit tx: Tx, id: Text, person_id: Text) {
  organizer = access.organizer(db, user, id)
  check_other_member(db, organizer, person_id)
  if not exchanges.can_organize_more(db, person_id) {
    fail calls.invalid(
      "They can organize up to {max_exchanges_organized} exchanges. Ask them to delete an old one first."
    )
  }

  db.exchanges.put(id, Exchange { ..organizer.exchange, organizer_id: person_id })
  news.ask_for_repair(db, edit tx, id)
}

fn check_other_member(db: State, viewer: Viewer, person_id: Str) {
  if person_id == viewer.id { fail calls.invalid("Choose someone other than yourself.") }
  if not db.takes_part(viewer.exchange_id, person_id) {
    fail calls.invalid("That person is no longer taking part.")
  }
}

fn drop_out(edit db: State, edit tx: Tx, exchange_id: Str, person_id: Str) {
  _ = db.memberships.update((exchange_id, person_id), membership => { membership.standing = :out })
  absences.begin(edit db, exchange_id, person_id)
  news.tell_giver(db, edit tx, exchange_id, person_id, :recipient_left)
  news.ask_for_repair(db, edit tx, exchange_id)
}
