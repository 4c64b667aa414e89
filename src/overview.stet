// What everyone in an exchange may see of it.
import unicode
import server/backend { User }
import ./access { Viewer }
import ./draws { Roster, Stage, stage_of }
import ./exchanges { Details }
import ./facts
import ./giving
import ./group { Group }
import ./invitees { Invitee }
import ./notes
import ./state { State }

pub data Person {
  key id: Text,
  name: Text,
  is_you: Bool,
  is_organizer: Bool,
  is_ready: Bool,
  is_drawn: Bool,
}

// `people` are those who take part, which the organizer needn't.
pub data Overview {
  key id: Text,
  details: Details,
  organizer_name: Text,
  people: List<Person>,
  is_organizer: Bool,
  is_open_to_you: Bool,  // Whether the viewer could join, if they weren't taking part.
  avoids_repeats: Bool,  // Whether there's an earlier draw. It doesn't say if any were avoided.
  stage: Stage,
  roster: Roster,
  has_news: Bool = false,  // Whether the viewer should look in their envelope.
  has_unanswered_note: Bool = false,
  invitees: List<Invitee> = [],  // Only the organizer is sent these.
}

// Whether it says "drawn" or "needs a repair" is true of the saved draw, which `stage_of` never
// reads.
spec fn has_true_stage(db: State, shown: Overview) -> Bool {
  match facts.saved_draw(db, shown.id) {
    none => shown.stage is :gathering
    some(draw) if draw.giver_ids == db.member_ids(shown.id) => shown.stage is :drawn
    some(_) => shown.stage is :needs_repair(_)
  }
}

export query one(user: User, db: State, id: Text) -> Overview {
  claim if succeeds and facts.records_are_true(db) {
    result.id == id and has_true_stage(db, result)
  }

  describe(db, access.viewer(db, user, id))
}

export query mine(user: User, db: State) -> List<Overview> {
  claim if succeeds and facts.records_are_true(db) {
    every shown in result { has_true_stage(db, shown) }
  }

  earliest_first(access.viewers(db, user).map(viewer => describe(db, viewer)))
}

fn earliest_first(overviews: [Overview]) -> List<Overview> {
  overviews.sorted_by(overview => overview.details.day)
}

pub fn describe(db: State, viewer: Viewer) -> Overview {
  claim if facts.records_are_true(db)
      and identical(db.exchanges.row(viewer.exchange_id), some(viewer.exchange)) {
    has_true_stage(db, result)
  }

  Overview {
    ..public_part(viewer, db.group(viewer.exchange_id)),
    has_news: giving.has_news(db, viewer),
    has_unanswered_note: notes.awaits_reply(db, viewer),
    invitees: invitees.not_joined(db, viewer),
  }
}

fn public_part(viewer: Viewer, group: Group) -> Overview {
  Overview {
    id: viewer.exchange_id,
    details: viewer.exchange.details,
    organizer_name: group.membership(viewer.exchange.organizer_id).name,
    people: people(viewer, group),
    is_organizer: viewer.is_organizer(),
    is_open_to_you: access.is_open_to(viewer.exchange, viewer.id),
    avoids_repeats: viewer.exchange.earlier?.was_drawn == true,
    stage: stage_of(viewer.exchange, group),
    roster: Roster(viewer, group),
  }
}

fn people(viewer: Viewer, group: Group) -> List<Person> {
  everyone = group.member_ids().map(id => Person {
    id,
    name: group.membership(id).name,
    is_you: id == viewer.id,
    is_organizer: id == viewer.exchange.organizer_id,
    is_ready: group.membership(id).standing == :ready,
    is_drawn: viewer.exchange.last_draw is some(draw) and draw.member_ids.has(id),
  })

  everyone.sorted_by(person => unicode.name_key(person.name))
}
