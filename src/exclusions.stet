// The people that a member doesn't want to draw.
import calls
import server/backend { User }
import server/private_rows { Private }
import ./access
import ./facts
import ./rows { Exclusions }
import ./state { State }

pub data Excluded { key id: Text, name: Text }

// This includes anyone who has dropped out, since the exclusion still holds if they come back.
export query mine(user: User, db: State, id: Text) -> List<Excluded> {
  // The list that you're shown is the one that the draw goes by.
  claim if succeeds {
    every other: Text {
      result.map(person => person.id).has(other) == facts.has_excluded(db, id, user.id, other)
    }
  }

  excluded_ids = access.own_exclusions(db, access.member(db, user, id))
  excluded_ids.map(person_id => Excluded { id: person_id, name: db.name_in(id, person_id) })
}

// This changes one name, so that a screen that's behind can't undo the rest.
export mutation set(user: User, edit db: State, id: Text, person_id: Text, is_excluded: Bool) {
  // A member may exclude anyone else who has ever joined, except the person that they've drawn.
  claim succeeds
    == (facts.is_member(old db, id, user.id)
      and person_id != user.id
      and (old db).memberships.row((id, person_id)) is not none
      and not (is_excluded and facts.recipient(old db, id, user.id) == person_id))

  // That choice is saved where the draw will look, and none of their others is lost.
  claim if succeeds {
    every other: Text {
      facts.has_excluded(db, id, user.id, other)
        == if other == person_id {
          is_excluded
        } else {
          facts.has_excluded(old db, id, user.id, other)
        }
    }
  }

  member = access.member(db, user, id)
  if person_id == member.id or not db.memberships.has((id, person_id)) {
    fail calls.invalid("Choose one of the other people in this exchange.")
  }

  if is_excluded and access.recipient_id(db, member) == person_id {
    fail calls.invalid(
      "You've already drawn {db.name_in(id, person_id)}. To change that, ask the organizer to undo the draw."
    )
  }

  var ids = access.own_exclusions(db, member).filter(other => other != person_id)
  if is_excluded { ids.push(person_id) }
  db.exclusions.put(member.key(), Private(member.id, Exclusions { ids }))
}
