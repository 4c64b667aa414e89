// These tie the claims about a draw to the rows that go into it, and to the envelopes that come
// out.
import ./facts
import ./pairing/meaning
import ./pairing/pairing { Entrant }
import ./rows { Draw }
import ./state { State }

// What `best_draw` claims of the entrants is true of the rows that they were read from.
pub proof fn entrants_stand_for_rows(
  db: State,
  exchange_id: Str,
  givers: [Text],
  entrants: [Entrant],
) {
  require every id: Text { givers.has(id) == facts.takes_part(db, exchange_id, id) }
  require givers.all_distinct(id => id), entrants.size == givers.size
  require every i, entrant in entrants {
    entrant.id == givers[i]
      and entrant.previous_id == facts.recipient(db, exchange_id, givers[i])
      and entrant.has_bought == facts.has_bought(db, exchange_id, givers[i])
      and entrant.last_time_id == facts.last_recipient(db, exchange_id, givers[i])
  }

  require every entrant in entrants {
    every id: Text {
      entrant.excluded_ids.has(id) == facts.has_excluded(db, exchange_id, entrant.id, id)
    }
  }

  claim every draw: List<Text> {
    meaning.is_valid(entrants, draw) == facts.is_valid(db, exchange_id, givers, draw)
  }

  claim every draw: List<Text> {
    meaning.changes(entrants, draw) == facts.changes(db, exchange_id, givers, draw)
  }

  claim every draw: List<Text> {
    meaning.wasted_gifts(entrants, draw) == facts.wasted_gifts(db, exchange_id, givers, draw)
  }

  claim every draw: List<Text> {
    meaning.repeats(entrants, draw) == facts.repeats(db, exchange_id, givers, draw)
  }

  prove entrants.map(entrant => entrant.id) == givers
}

// A first draw changes every pair and wastes no gift, so it's the repeats alone that decide it.
pub proof fn a_first_draw_has_fewest_repeats(
  db: State,
  id: Text,
  givers: [Text],
  drawn: List<Text>,
  other: List<Text>,
) {
  require facts.saved_draw(db, id) is none
  require facts.is_best(db, id, givers, drawn), facts.is_valid(db, id, givers, other)
  claim facts.repeats(db, id, givers, drawn) <= facts.repeats(db, id, givers, other)
}

// What a repair means for someone who has bought their gift, and loses that name. Any other way
// that lets them keep it would change more pairs, or take the name of someone else who has bought.
pub proof fn no_gift_is_wasted_needlessly(
  db: State,
  id: Text,
  givers: [Text],
  drawn: List<Text>,
  other: List<Text>,
  loser: Int,
) {
  require facts.is_best(db, id, givers, drawn), facts.is_valid(db, id, givers, other)
  require 0 <= loser < givers.size, facts.has_bought(db, id, givers[loser])
  require facts.recipient(db, id, givers[loser]) != drawn[loser]
  require facts.recipient(db, id, givers[loser]) == other[loser]
  claim facts.changes(db, id, givers, other) > facts.changes(db, id, givers, drawn)
    or any i, giver in givers {
      facts.has_bought(db, id, giver)
        and facts.recipient(db, id, giver) == drawn[i]
        and facts.recipient(db, id, giver) != other[i]
    }

  // Otherwise the other way would waste fewer gifts.
  fewer_pass(
    givers.size,
    loser,
    i => givers.get(i) is some(giver)
      and facts.has_bought(db, id, giver)
      and facts.recipient(db, id, giver) != other.get(i),
    i => givers.get(i) is some(giver)
      and facts.has_bought(db, id, giver)
      and facts.recipient(db, id, giver) != drawn.get(i),
  )
}

// If all that pass the narrow test pass the wide one, and `extra` passes only that, fewer pass the
// narrow one.
proof fn fewer_pass(size: Int, extra: Int, narrow: fn(Int) -> Bool, wide: fn(Int) -> Bool) {
  require size >= 0, extra >= 0, wide(extra), not narrow(extra)
  claim if every i in 0..size { wide(i) or not narrow(i) } {
    range_list(0, size).count(narrow) + Int(extra < size) <= range_list(0, size).count(wide)
  }

  if size > 0 { fewer_pass(size - 1, extra, narrow, wide) }
}

// What a valid draw means for one person, going by the names that envelopes show.
pub proof fn nobody_is_let_down(db: State, id: Text, draw: Draw, person: Text) {
  require facts.saved_draw(db, id) == draw, facts.takes_part(db, id, person)
  require facts.is_valid(db, id, draw.giver_ids, draw.recipient_ids)

  // They don't go home without a gift, and mail about them goes to the one who brings it.
  claim draw.giver_of(person) is some(giver)
    and giver != person
    and facts.takes_part(db, id, giver)
    and facts.recipient(db, id, giver) == person

  // They don't shop for someone who has gone, or whom they excluded.
  claim facts.recipient(db, id, person) is some(drawn)
    and facts.takes_part(db, id, drawn)
    and not facts.has_excluded(db, id, person, drawn)

  prove draw.giver_ids.has(person) and draw.recipient_ids.has(person)
  prove every drawn in draw.recipient_ids { draw.giver_ids.has(drawn) }
}
