// What everyone in an exchange may see of it.
import unicode
import server/backend { User }
import ./access { Viewer }
import ./draws { Roster, Stage, stage_of }
import ./exchanges { Details }
import ./giving
import ./notes
import ./state { State }

pub data Person {
  key id: Text,
  name: Text,
  is_you: Bool,
  is_organizer: Bool,
  is_ready: Bool,
  is_drawn: Bool,
}

// `people` are those who take part, which the organizer needn't.
pub data Overview {
  key id: Text,
  details: Details,
  organizer_name: Text,
  people: List<Person>,
  is_organizer: Bool,
  stage: Stage,
  roster: Roster,
  has_news: Bool,  // Whether the viewer should look in their envelope.
  has_unanswered_note: Bool,
}

export query one(user: User, db: State, id: Text) -> Overview {
  describe(db, access.viewer(db, user, id))
}

// The earliest comes first.
export query mine(user: User, db: State) -> List<Overview> {
  access.exchange_ids(db, user)
    .map(id => describe(db, access.viewer(db, user, id)))
    .sorted_by(overview => overview.details.day)
}

fn describe(db: State, viewer: Viewer) -> Overview {
  Overview {
    id: viewer.exchange_id,
    details: viewer.exchange.details,
    organizer_name: db.name_in(viewer.exchange_id, viewer.exchange.organizer_id),
    people: people(db, viewer),
    is_organizer: viewer.is_organizer(),
    stage: stage_of(db, viewer),
    roster: Roster(db, viewer),
    has_news: giving.has_news(db, viewer),
    has_unanswered_note: notes.awaits_reply(db, viewer),
  }
}

fn people(db: State, viewer: Viewer) -> List<Person> {
  everyone = db.member_ids(viewer.exchange_id).map(id => Person {
    id,
    name: db.name_in(viewer.exchange_id, id),
    is_you: id == viewer.id,
    is_organizer: id == viewer.exchange.organizer_id,
    is_ready: db.memberships.get((viewer.exchange_id, id))?.standing == :ready,
    is_drawn: viewer.exchange.last_draw is some(draw) and draw.member_ids.has(id),
  })

  everyone.sorted_by(person => unicode.name_key(person.name))
}
