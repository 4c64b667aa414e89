// What the saved rows mean, for claims to use. These read the rows themselves, so that a slip in
// the code that they judge can't change them too. They share only `Draw.recipient_of`, which has a
// claim of its own. None of this is compiled.
import time
import server/private_rows { Private, read_as }
import ./rows { Draw, Wish }
import ./state { State }

// What a private row holds, if it's there and has that owner.
pub spec fn inside<T: Copy + Owned>(stored: Private<T>?, owner: Str) -> T? {
  row = try stored
  copy try row.read(read_as(owner))
}

pub spec fn takes_part(db: State, exchange_id: Str, user_id: Str) -> Bool {
  db.memberships.row((exchange_id, user_id))?.standing is some(:preparing | :ready)
}

pub spec fn organizes(db: State, exchange_id: Str, user_id: Str) -> Bool {
  db.exchanges.row(exchange_id)?.organizer_id == user_id
}

pub spec fn is_member(db: State, exchange_id: Str, user_id: Str) -> Bool {
  db.exchanges.row(exchange_id) is not none and takes_part(db, exchange_id, user_id)
}

// The last time zone is twelve hours behind UTC.
pub spec fn is_past(db: State, exchange_id: Str, now: Moment) -> Bool {
  db.exchanges.row(exchange_id) is some(exchange) and exchange.details.day < time.date(now - 12h)
}

pub spec fn is_invited(db: State, exchange_id: Str, user_id: Str) -> Bool {
  db.exchanges.row(exchange_id) is some(exchange)
    and exchange.is_inviting
    and db.answers.row((exchange_id, user_id)) is some(:unanswered)
}

pub spec fn has_excluded(db: State, exchange_id: Str, giver_id: Str, other_id: Str) -> Bool {
  inside(db.exclusions.row((exchange_id, giver_id)), giver_id) is some(row)
    and row.ids.has(other_id)
}

pub spec fn wishes(db: State, exchange_id: Str, user_id: Str) -> List<Wish> {
  inside(db.wish_lists.row((exchange_id, user_id)), user_id)?.wishes else []
}

// Whom they last found in their envelope.
pub spec fn last_opened(db: State, exchange_id: Str, giver_id: Str) -> Text? {
  inside(db.gifts.row((exchange_id, giver_id)), giver_id)?.recipient_id
}

pub spec fn saved_draw(db: State, exchange_id: Str) -> Draw? {
  inside(db.draws.row(exchange_id), exchange_id)
}

pub spec fn recipient(db: State, exchange_id: Str, giver_id: Str) -> Text? {
  saved_draw(db, exchange_id)?.recipient_of(giver_id)
}

// Whether they've marked "Got it" or "Wrapped" for the recipient that they have now.
pub spec fn has_bought(db: State, exchange_id: Str, giver_id: Str) -> Bool {
  inside(db.gifts.row((exchange_id, giver_id)), giver_id) is some(gift)
    and gift.progress is :bought | :wrapped
    and recipient(db, exchange_id, giver_id) == gift.recipient_id
}

// Whom they had in the exchange that this one runs again.
pub spec fn last_recipient(db: State, exchange_id: Str, giver_id: Str) -> Text? {
  earlier = try db.exchanges.row(exchange_id)?.earlier
  inside(db.earlier_draws.row(exchange_id), earlier.id)?.recipient_of(giver_id)
}

pub spec fn gives_to(db: State, exchange_id: Str, giver_id: Str, recipient_id: Str) -> Bool {
  saved_draw(db, exchange_id) is some(draw) and any i in 0..draw.giver_ids.size {
    draw.giver_ids[i] == giver_id and draw.recipient_ids[i] == recipient_id
  }
}

// Everyone who takes part gives one gift and receives one, and nobody has themselves or someone
// they excluded. Each giver has the recipient at the same position.
pub spec fn is_valid(db: State, exchange_id: Str, givers: [Text], recipients: [Text]) -> Bool {
  every id: Text { givers.has(id) == takes_part(db, exchange_id, id) }
    and givers.all_distinct(id => id)
    and recipients.size == givers.size
    and is_permutation(recipients, givers)
    and every i, giver in givers {
      recipients[i] != giver and not has_excluded(db, exchange_id, giver, recipients[i])
    }
}

pub spec fn can_draw(db: State, exchange_id: Str, givers: [Text]) -> Bool {
  any recipients: List<Text> { is_valid(db, exchange_id, givers, recipients) }
}

// How many of these pairs aren't in the saved draw.
pub spec fn changes(db: State, exchange_id: Str, givers: [Text], recipients: [Text]) -> Int {
  range_list(0, givers.size).count(
    i => givers.get(i) is some(giver) and recipient(db, exchange_id, giver) != recipients.get(i)
  )
}

// How many givers would lose the name that they've bought a gift for.
pub spec fn wasted_gifts(db: State, exchange_id: Str, givers: [Text], recipients: [Text]) -> Int {
  range_list(0, givers.size).count(
    i => givers.get(i) is some(giver)
      and has_bought(db, exchange_id, giver)
      and recipient(db, exchange_id, giver) != recipients.get(i)
  )
}

// How many of these pairs were also last time's.
pub spec fn repeats(db: State, exchange_id: Str, givers: [Text], recipients: [Text]) -> Int {
  range_list(0, givers.size).count(
    i => givers.get(i) is some(giver)
      and last_recipient(db, exchange_id, giver) == recipients.get(i)
  )
}

// No valid draw changes fewer pairs. None that changes as few wastes fewer gifts, and none that
// ties on both has fewer repeats.
pub spec fn is_best(db: State, exchange_id: Str, givers: [Text], recipients: [Text]) -> Bool {
  changed = changes(db, exchange_id, givers, recipients)
  wasted = wasted_gifts(db, exchange_id, givers, recipients)
  repeated = repeats(db, exchange_id, givers, recipients)
  is_valid(db, exchange_id, givers, recipients) and every other: List<Text> {
    if is_valid(db, exchange_id, givers, other) {
      changed <= changes(db, exchange_id, givers, other)
        and if changed == changes(db, exchange_id, givers, other) {
          wasted <= wasted_gifts(db, exchange_id, givers, other)
            and if wasted == wasted_gifts(db, exchange_id, givers, other) {
              repeated <= repeats(db, exchange_id, givers, other)
            }
        }
    }
  }
}

// Each exchange has a `last_draw` just when it has a draw, and that lists the draw's givers.
pub spec fn records_are_true(db: State) -> Bool {
  every id: Text { record_is_true(db, id) }
}

pub spec fn record_is_true(db: State, exchange_id: Str) -> Bool {
  match db.exchanges.row(exchange_id)?.last_draw {
    some(record) => saved_draw(db, exchange_id)?.giver_ids == record.member_ids
    none => db.draws.row(exchange_id) is none
  }
}

pub proof fn a_new_server_has_true_records() { claim records_are_true(State {}) }
