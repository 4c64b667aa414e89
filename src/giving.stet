// What a giver sees: one recipient, and that person's wishes.
import calls
import server/backend { User }
import server/private_rows { Private }
import ./access
import ./access { Viewer }
import ./facts
import ./notes { UnsignedNote }
import ./rows { Gift }
import ./state { State }
import ./wishes { Wish, favorites_first }

pub type Progress = rows.Progress

pub data Recipient {
  key id: Text,
  name: Text,
  wishes: List<Wish>,
  notes: List<UnsignedNote>,
  progress: Progress,
}

pub type Envelope =
  | empty
  | sealed(replaces: Text?)  // It has the name that they found last time, if there was one.
  | opened(Recipient)
  | dropped_out(name: Text)

export query envelope(user: User, db: State, id: Text) -> Envelope {
  spec drawn_id = facts.recipient(db, id, user.id)

  // An envelope that showed nothing would keep every secret, so these say what it does show.
  claim succeeds == facts.is_member(db, id, user.id)
  claim if succeeds {
    match drawn_id {
      none => result is :empty
      some(person_id) if not facts.takes_part(db, id, person_id) => result is :dropped_out(_)
      some(person_id) if facts.last_opened(db, id, user.id) != person_id => result is :sealed(_)
      some(person_id) => result is :opened(shown)
        and shown.id == person_id
        and db.memberships.row((id, person_id))?.name == shown.name
        and (shown.progress != :looking) == facts.has_bought(db, id, user.id)
        and is_permutation(shown.wishes, facts.wishes(db, id, person_id))
    }
  }

  envelope_of(db, access.member(db, user, id))
}

// Whether they should look in their envelope.
pub fn has_news(db: State, viewer: Viewer) -> Bool {
  db.takes_part(viewer.exchange_id, viewer.id)
    and envelope_of(db, viewer) is :sealed(_) | :dropped_out(_)
}

fn envelope_of(db: State, giver: Viewer) -> Envelope {
  recipient_id = access.recipient_id(db, giver) else return :empty
  name = db.name_in(giver.exchange_id, recipient_id)
  if not db.takes_part(giver.exchange_id, recipient_id) { return :dropped_out(name) }

  gift = access.own_gift(db, giver) else return :sealed(none)
  if gift.recipient_id != recipient_id {
    return :sealed(db.name_in(giver.exchange_id, gift.recipient_id))
  }

  :opened(Recipient {
    id: recipient_id,
    name,
    wishes: favorites_first(access.recipient_wishes(db, giver)),
    notes: access.conversation(db, giver, recipient_id),
    progress: gift.progress,
  })
}

export mutation open_envelope(user: User, edit db: State, id: Text) {
  spec drawn_id = facts.recipient(old db, id, user.id)
  claim succeeds == (facts.is_member(old db, id, user.id) and drawn_id is not none)
  claim if succeeds { facts.last_opened(db, id, user.id) == drawn_id }

  giver = access.member(db, user, id)
  recipient_id = access.recipient_id(db, giver)
    else fail calls.invalid("There's no name in your envelope right now.")
  if access.own_gift(db, giver)?.recipient_id == recipient_id { return }
  db.gifts.put(giver.key(), Private(giver.id, Gift { recipient_id }))
}

// `recipient_id` is whom the page was showing, since the draw may have changed meanwhile.
export mutation set_progress(
  user: User,
  edit db: State,
  id: Text,
  recipient_id: Text,
  progress: Progress,
) {
  // A repair goes by the mark that was set last.
  claim if succeeds { facts.has_bought(db, id, user.id) == (progress != :looking) }

  giver = access.giver_of(db, user, id, recipient_id)
  db.gifts.put(giver.key(), Private(giver.id, Gift { recipient_id, progress }))
}
