// What a giver sees: one recipient, and that person's wishes.
import server/backend { User }
import ./access
import ./state { State }
import ./wishes { Wish }

pub data Recipient { key id: Text, name: Text, wishes: List<Wish> }

pub type Envelope = empty | opened(Recipient)

export query envelope(user: User, db: State, id: Text) -> Envelope {
  giver = access.member(db, user, id)
  recipient_id = access.recipient_id(db, giver) else return :empty
  :opened(Recipient {
    id: recipient_id,
    name: db.name_in(id, recipient_id),
    wishes: wishes.favorites_first(access.recipient_wishes(db, giver)),
  })
}
