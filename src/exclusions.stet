// The people that a member doesn't want to draw.
import calls
import server/backend { User }
import server/private_rows { Private }
import ./access
import ./rows { Exclusions }
import ./state { State }

pub data Excluded { key id: Text, name: Text }

// This includes anyone who has dropped out, since the exclusion still holds if they come back.
export query mine(user: User, db: State, id: Text) -> List<Excluded> {
  excluded_ids = access.own_exclusions(db, access.member(db, user, id))
  excluded_ids.map(person_id => Excluded { id: person_id, name: db.name_in(id, person_id) })
}

// This changes one name, so that a screen that's behind can't undo the rest.
export mutation set(user: User, edit db: State, id: Text, person_id: Text, is_excluded: Bool) {
  member = access.member(db, user, id)
  if person_id == member.id or not db.memberships.has((id, person_id)) {
    fail calls.invalid("Choose one of the other people in this exchange.")
  }

  if is_excluded and access.recipient_id(db, member) == person_id {
    fail calls.invalid(
      "You've already drawn {db.name_in(id, person_id)}. To change that, ask the organizer to undo the draw."
    )
  }

  var ids = access.own_exclusions(db, member).filter(other => other != person_id)
  if is_excluded { ids.push(person_id) }
  db.exclusions.put(member.key(), Private(member.id, Exclusions { ids }))
}
