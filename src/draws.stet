// The organizer runs the draw here, and is told nothing but whether it worked.
import calls { Seen }
import server/backend { After, Tx, User }
import server/private_rows { Private, read_as }
import ./access
import ./access { Viewer }
import ./draw_lemmas
import ./facts
import ./group { Group }
import ./news
import ./pairing/pairing { Entrant, best_draw }
import ./rows { Draw, DrawRecord, Exchange }
import ./rules
import ./state { State }

// The names of those who have gone and come since the last draw. Nobody can join late now, so
// `joined` is empty unless an earlier release saved a latecomer who is still waiting for a repair.
pub data Turnover { left: List<Text>, joined: List<Text> }

pub type Stage = gathering | drawn | needs_repair(Turnover)

// Everyone is shown this, so it goes only by who takes part, and not by the pairs.
pub fn stage_of(exchange: Exchange, group: Group) -> Stage {
  drawn_ids = exchange.last_draw?.member_ids else return :gathering
  member_ids = group.member_ids()
  if member_ids == drawn_ids { return :drawn }

  left_ids = drawn_ids.filter(id => not member_ids.has(id))
  joined_ids = member_ids.filter(id => not drawn_ids.has(id))
  :needs_repair(Turnover {
    left: left_ids.map(id => group.membership(id).name),
    joined: joined_ids.map(id => group.membership(id).name),
  })
}

// What the organizer's decisions rest on. They're refused if it has changed since it was shown.
pub data Roster { exchange_id: Text, member_ids: List<Text>, drawn_at: Moment? }

pub fn Roster.new(viewer: Viewer, group: Group) -> Roster {
  Roster {
    exchange_id: viewer.exchange_id,
    member_ids: group.member_ids(),
    drawn_at: viewer.exchange.last_draw?.at,
  }
}

// Makes the first draw, or repairs the last one.
export mutation run(_user: User, seen: Seen<Roster>) -> After<NewDraw, ()> {
  After(NewDraw { seen, secret: Random.bytes(32) })
}

pub data NewDraw { seen: Seen<Roster>, secret: List<u8> }

pub NewDraw is backend.Change {
  fn save(self, user: User, edit db: State, edit tx: Tx) {
    spec shown = @seen.value
    spec id = shown.exchange_id
    spec givers = (old db).member_ids(id)
    spec is_due = (old db).exchanges.row(id) is some(exchange)
      and exchange.organizer_id == user.id
      and exchange.last_draw?.member_ids != givers
      and shown.member_ids == givers
      and shown.drawn_at == exchange.last_draw?.at

    // If the organizer asks for a draw that's due, from a screen that's up to date, it's made
    // whenever it can be. Nobody else's is.
    claim succeeds == (is_due and givers.size > 0 and facts.can_draw(old db, id, givers))
    claim if fails { identical(db, old db) }

    // It's valid, and changes as few of the saved pairs as it can. After that it wastes the fewest
    // gifts, and then it has the fewest repeats.
    claim if succeeds {
      facts.saved_draw(db, id) is some(draw)
        and facts.is_best(old db, id, draw.giver_ids, draw.recipient_ids)
    }

    organizer = access.organizer(db, user, @seen.value.exchange_id)
    group = db.group(organizer.exchange_id)
    check_is_due(organizer, group, @seen)
    pair_up(edit db, edit tx, organizer.exchange_id, @secret)
    last_draw = DrawRecord { at: tx.now, member_ids: group.member_ids() }
    db.exchanges.put(organizer.exchange_id, Exchange {
      ..organizer.exchange,
      last_draw,
      is_inviting: false,
    })
  }
}

// These refusals go only by what the whole group knows.
fn check_is_due(organizer: Viewer, group: Group, seen: Seen<Roster>) {
  if stage_of(organizer.exchange, group) is :drawn {
    fail calls.invalid("Names have already been drawn, and everyone has a recipient.")
  }

  roster = Roster(organizer, group)
  seen.check_unchanged(roster)
  if roster.member_ids.size < 2 { fail calls.invalid("A draw needs at least two people.") }
}

// Throws every pair away, so that the next draw starts afresh.
export mutation undo(user: User, edit db: State, edit tx: Tx, seen: Seen<Roster>) {
  organizer = access.organizer(db, user, seen.value.exchange_id)
  seen.check_unchanged(Roster(organizer, db.group(organizer.exchange_id)))
  if organizer.exchange.last_draw is none { fail calls.invalid("Names haven't been drawn yet.") }

  db.draws.remove(organizer.exchange_id)
  db.exchanges.put(organizer.exchange_id, Exchange { ..organizer.exchange, last_draw: none })
  for id in db.member_ids(organizer.exchange_id) {
    news.tell(db, edit tx, organizer.exchange_id, id, :undone)
  }
}

fn impossible(exchange: Exchange?) -> Text {
  way_out = if exchange?.last_draw is none {
    "invite more people"
  } else {
    "undo the draw first and then invite more people"
  }

  "No draw can respect everyone's exclusions, so nothing has changed. Ask the group to drop any that they can spare, or {way_out}."
}

// This reads everyone's exclusions and marks, this draw and last time's, so it returns nothing.
pub fn pair_up(edit db: State, edit tx: Tx, exchange_id: Str, secret: [u8]) {
  claim if succeeds {
    rules.is_complete(db, exchange_id) and rules.is_allowed(db, exchange_id)
  }

  spec givers = (old db).member_ids(exchange_id)

  // It's called impossible only if no valid draw exists, and nothing changes then.
  claim if fails {
    identical(db, old db) and not facts.can_draw(old db, exchange_id, givers)
  }

  // What's saved is valid, and no valid draw would have been better.
  claim if succeeds {
    facts.saved_draw(db, exchange_id) is some(draw)
      and draw.giver_ids == givers
      and facts.is_best(old db, exchange_id, givers, draw.recipient_ids)
  }

  // Its refusal goes only by a public row, and it touches only one row, so it gives nothing else
  // away.
  claim if fails refusal {
    identical(refusal, calls.invalid(impossible(db.exchanges.row(exchange_id))))
  }

  claim identical(db, State { ..old db, draws: db.draws })
  claim every id: Text {
    id == exchange_id or identical(db.draws.row(id), (old db).draws.row(id))
  }

  giver_ids = db.member_ids(exchange_id)
  previous = db.draw(read_as(exchange_id))
  last_time = earlier_draw(db, exchange_id)
  entrants = giver_ids.map(id => Entrant {
    id,
    excluded_ids: db.excluded_by(exchange_id, read_as(id)),
    previous_id: previous?.recipient_of(id),
    has_bought: previous?.recipient_of(id) is some(drawn_id)
      and db.bought_for(exchange_id, read_as(id)) == drawn_id,
    last_time_id: last_time?.recipient_of(id),
  })

  proof draw_lemmas.entrants_stand_for_rows(db, exchange_id, giver_ids, entrants)

  recipient_ids =
    best_draw(entrants, secret) else fail calls.invalid(impossible(db.exchanges.get(exchange_id)))
  prove every id in giver_ids { recipient_ids.has(id) }
  prove facts.is_best(db, exchange_id, giver_ids, recipient_ids)
  for i, entrant in entrants {
    if entrant.previous_id != recipient_ids[i] {
      news.tell(db, edit tx, exchange_id, entrant.id, :new_name)
    }
  }

  db.draws.put(exchange_id, Private(exchange_id, Draw { giver_ids, recipient_ids }))
}

fn earlier_draw(db: State, exchange_id: Str) -> Draw? {
  earlier = try db.exchanges.get(exchange_id)?.earlier
  stored = try db.earlier_draws.get(exchange_id)
  copy try stored.read(read_as(earlier.id))
}
