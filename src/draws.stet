// The organizer runs the draw here, and is told nothing but whether it worked.
import calls { Seen }
import server/backend { After, Tx, User }
import server/private_rows { Private, read_as }
import ./access
import ./access { Viewer }
import ./pairing/pairing { Entrant, best_draw }
import ./rows { Draw, DrawRecord, Exchange }
import ./rules
import ./state { State }

pub type Stage = gathering | drawn

pub fn stage_of(viewer: Viewer) -> Stage {
  if viewer.exchange.last_draw is none { :gathering } else { :drawn }
}

// What the organizer's decisions rest on. They're refused if it has changed since it was shown.
pub data Roster { exchange_id: Text, member_ids: List<Text>, drawn_at: Moment? }

pub fn Roster.new(db: State, viewer: Viewer) -> Roster {
  Roster {
    exchange_id: viewer.exchange_id,
    member_ids: db.member_ids(viewer.exchange_id),
    drawn_at: viewer.exchange.last_draw?.at,
  }
}

export mutation run(_user: User, seen: Seen<Roster>) -> After<NewDraw, ()> {
  After(NewDraw { seen, secret: Random.bytes(32) })
}

data NewDraw { seen: Seen<Roster>, secret: List<u8> }

NewDraw is backend.Change {
  fn save(self, user: User, edit db: State, edit tx: Tx) {
    organizer = access.organizer(db, user, @seen.value.exchange_id)
    roster = Roster(db, organizer)
    if stage_of(organizer) is :drawn {
      fail calls.invalid("Names have already been drawn, and everyone has a recipient.")
    }

    @seen.check_unchanged(roster)
    if roster.member_ids.size < 2 { fail calls.invalid("A draw needs at least two people.") }
    pair_up(edit db, organizer.exchange_id, @secret)
    last_draw = DrawRecord { at: tx.now, member_ids: roster.member_ids }
    db.exchanges.put(organizer.exchange_id, Exchange { ..organizer.exchange, last_draw })
  }
}

const impossible = "No draw can respect everyone's exclusions, so nothing has changed. Ask the group to drop any that they can spare, or invite more people."

// This reads everyone's exclusions, so it returns nothing.
pub fn pair_up(edit db: State, exchange_id: Str, secret: [u8]) {
  claim if succeeds {
    rules.is_complete(db, exchange_id) and rules.is_allowed(db, exchange_id)
  }

  giver_ids = db.member_ids(exchange_id)
  entrants =
    giver_ids.map(id => Entrant { id, excluded_ids: db.excluded_by(exchange_id, read_as(id)) })
  recipient_ids = best_draw(entrants, secret) else fail calls.invalid(impossible)
  prove every id in giver_ids { recipient_ids.has(id) }
  db.draws.put(exchange_id, Private(exchange_id, Draw { giver_ids, recipient_ids }))
}
