// Running an exchange again. What's carried over is copied, so neither exchange depends on the
// other afterward. Private rows are copied unopened.
import calls
import server/backend { After, Tx, User }
import server/private_rows { Private }
import server/store { Table }
import ../share/calendar { is_over_everywhere }
import ./access
import ./exchanges { Details, NewExchange }
import ./facts
import ./news
import ./rows { Answer, Earlier, Exchange, Exclusions, Membership, Standing }
import ./state { MemberKey, Memberships, State }

// Returns the new exchange's id.
export mutation start(
  _user: User,
  id: Text,
  details: Details,
  invited_ids: List<Text>,
) -> After<Rerun, Text> {
  After(Rerun { earlier_id: id, next: NewExchange(details), invited_ids })
}

pub data Rerun { earlier_id: Text, next: NewExchange, invited_ids: List<Text> }

pub Rerun is backend.Change {
  fn save(self, user: User, edit db: State, edit tx: Tx) -> Text {
    // Everyone has the exclusions that they had, and no others.
    claim if succeeds {
      every person: Text {
        every other: Text {
          facts.has_excluded(db, result, person, other)
            == facts.has_excluded(old db, @earlier_id, person, other)
        }
      }
    }

    // Each name is kept for its owner.
    claim if succeeds {
      every person: Text {
        if (old db).memberships.row((@earlier_id, person)) is some(earlier) {
          db.memberships.row((result, person))?.name == earlier.name
        }
      }
    }

    // A repeat is measured against the earlier draw, as it stands now.
    claim if succeeds {
      every giver: Text {
        facts.last_recipient(db, result, giver) == facts.recipient(old db, @earlier_id, giver)
      }
    }

    claim if succeeds {
      every person in @invited_ids { facts.is_invited(db, result, person) }
    }

    last_time = access.organizer(db, user, @earlier_id).exchange
    if not is_over_everywhere(last_time.details.day, tx.now) {
      fail calls.invalid("You can run it again once its gift day is over.")
    }

    member_ids = db.member_ids(@earlier_id)
    if @invited_ids.any(id => id == user.id or not member_ids.has(id)) {
      fail calls.invalid("You can only invite the others who are still taking part.")
    }

    // This never happens, but the prover can't know that a random id is new. Rows that were already
    // under it would be taken for the new exchange's, and make the claims above false.
    if has_pairs_or_exclusions(db, @next.id) { panic("a random id doesn't repeat") }
    earlier = Earlier { id: @earlier_id, was_drawn: last_time.last_draw is not none }
    db.exchanges.insert(@next.id, Exchange {
      ..@next.checked(db, user, tx.now),
      earlier,
      is_inviting: true,
    })

    if db.draws.get(@earlier_id) is some(draw) { db.earlier_draws.put(@next.id, draw) }
    keep_names(edit db.memberships, @earlier_id, @next.id, user.id)
    keep_exclusions(edit db.exclusions, @earlier_id, @next.id)
    invite(edit db.answers, @next.id, @invited_ids)
    for person_id in Set.of(@invited_ids) { news.tell(db, edit tx, @next.id, person_id, :invited) }
    @next.id
  }
}

fn has_pairs_or_exclusions(db: State, id: Str) -> Bool {
  db.draws.has(id) or db.earlier_draws.has(id) or not db.exclusions.keys_in(:under(id)).is_empty()
}

// The others begin as if they had left, which keeps their names and exclusions until they join, and
// passes those on again if they sit this one out.
fn keep_names(edit memberships: Memberships, earlier_id: Str, id: Str, organizer_id: Str) {
  require id != earlier_id
  claim every key: MemberKey {
    if key.0 == id and (old memberships).row((earlier_id, key.1)) is some(earlier) {
      memberships.row(key) is some(kept)
        and kept.name == earlier.name
        and kept.standing == if key.1 == organizer_id { :preparing } else { :out }
    } else {
      identical(memberships.row(key), (old memberships).row(key))
    }
  }

  keys = memberships.keys_in(:under(earlier_id))
  for done, key in keys {
    invariant every other: MemberKey {
      if other.0 == id and keys[..done].has((earlier_id, other.1)) {
        memberships.row(other) is some(kept)
          and kept.name == (old memberships).row((earlier_id, other.1))?.name
          and kept.standing == if other.1 == organizer_id { :preparing } else { :out }
      } else {
        identical(memberships.row(other), (old memberships).row(other))
      }
    }

    name = memberships.get(key)?.name else panic("it was just listed")
    standing: Standing = if key.1 == organizer_id { :preparing } else { :out }
    memberships.put((id, key.1), Membership { name, standing })
  }
}

fn keep_exclusions(
  edit exclusions: Table<MemberKey, Private<Exclusions>>,
  earlier_id: Str,
  id: Str,
) {
  require id != earlier_id
  claim every key: MemberKey {
    if key.0 == id and (old exclusions).row((earlier_id, key.1)) is some(earlier) {
      identical(exclusions.row(key), some(earlier))
    } else {
      identical(exclusions.row(key), (old exclusions).row(key))
    }
  }

  keys = exclusions.keys_in(:under(earlier_id))
  for done, key in keys {
    invariant every other: MemberKey {
      is_copied = other.0 == id and keys[..done].has((earlier_id, other.1))
      identical(
        exclusions.row(other),
        (old exclusions).row(if is_copied { (earlier_id, other.1) } else { other }),
      )
    }

    exclusions.put((id, key.1), exclusions.get(key) else panic("it was just listed"))
  }
}

fn invite(edit answers: Table<MemberKey, Answer>, id: Str, invited_ids: [Text]) {
  claim every key: MemberKey {
    if key.0 == id and invited_ids.has(key.1) {
      answers.row(key) is some(:unanswered)
    } else {
      identical(answers.row(key), (old answers).row(key))
    }
  }

  once_each = Set.of(invited_ids)
  for person_id in once_each {
    invariant every key: MemberKey {
      if key.0 == id and once_each.has(key.1) and not _rest.has(key.1) {
        answers.row(key) is some(:unanswered)
      } else {
        identical(answers.row(key), (old answers).row(key))
      }
    }

    answers.put((id, person_id), :unanswered)
  }
}
