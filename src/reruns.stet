// Running an exchange again. What's carried over is copied, so neither exchange depends on the
// other afterward. Private rows are copied unopened.
import calls
import server/backend { After, Tx, User }
import ../share/calendar { is_over_everywhere }
import ./access
import ./exchanges { Details, NewExchange }
import ./group { Group }
import ./membership
import ./news
import ./rows { Earlier, Exchange, Membership }
import ./state { State }

// Returns the new exchange's id.
export mutation start(
  _user: User,
  id: Text,
  details: Details,
  invited_ids: List<Text>,
) -> After<Rerun, Text> {
  After(Rerun { earlier_id: id, next: NewExchange(details), invited_ids })
}

pub data Rerun { earlier_id: Text, next: NewExchange, invited_ids: List<Text> }

pub Rerun is backend.Change {
  fn save(self, user: User, edit db: State, edit tx: Tx) -> Text {
    organizer = access.organizer(db, user, @earlier_id)
    last_time = organizer.exchange
    if not is_over_everywhere(last_time.details.day, tx.now) {
      fail calls.invalid("You can run it again once its gift day is over.")
    }

    for person_id in @invited_ids { membership.check_other_member(db, organizer, person_id) }

    earlier = Earlier { id: @earlier_id, was_drawn: last_time.last_draw is not none }
    db.exchanges.insert(@next.id, Exchange {
      ..@next.checked(db, user, tx.now),
      earlier,
      is_inviting: true,
    })

    if db.draws.get(@earlier_id) is some(draw) { db.earlier_draws.put(@next.id, draw) }
    carry_over(edit db, @earlier_id, @next.id, user.id)
    invite(edit db, edit tx, @next.id, @invited_ids)
    @next.id
  }
}

// The others begin as if they had left, which keeps their names and exclusions until they join, and
// passes those on again if they sit this one out.
fn carry_over(edit db: State, earlier_id: Str, id: Str, organizer_id: Str) {
  group = db.group(earlier_id)
  for person_id in group.everyone_ids() {
    standing: rows.Standing = if person_id == organizer_id { :preparing } else { :out }
    db.memberships.put((id, person_id), Membership {
      name: group.membership(person_id).name,
      standing,
    })

    if db.exclusions.get((earlier_id, person_id)) is some(row) {
      db.exclusions.put((id, person_id), row)
    }
  }
}

fn invite(edit db: State, edit tx: Tx, id: Str, invited_ids: [Text]) {
  for person_id in Set.of(invited_ids) {
    db.answers.put((id, person_id), :unanswered)
    news.tell(edit tx, id, person_id, :invited)
  }
}
