// These tie the claims about a draw to the rows that go into it, and to the envelopes that come
// out.
import ./facts
import ./pairing/meaning
import ./pairing/pairing { Entrant }
import ./rows { Draw }
import ./state { State }

// What `best_draw` claims of the entrants is true of the rows that they were read from.
pub proof fn entrants_stand_for_rows(
  db: State,
  exchange_id: Str,
  givers: [Text],
  entrants: [Entrant],
) {
  require every id: Text { givers.has(id) == facts.takes_part(db, exchange_id, id) }
  require givers.all_distinct(id => id), entrants.size == givers.size
  require every i, entrant in entrants {
    entrant.id == givers[i]
      and entrant.previous_id == facts.recipient(db, exchange_id, givers[i])
      and entrant.last_time_id == facts.last_recipient(db, exchange_id, givers[i])
  }

  require every entrant in entrants {
    every id: Text {
      entrant.excluded_ids.has(id) == facts.has_excluded(db, exchange_id, entrant.id, id)
    }
  }

  claim every draw: List<Text> {
    meaning.is_valid(entrants, draw) == facts.is_valid(db, exchange_id, givers, draw)
  }

  claim every draw: List<Text> {
    meaning.changes(entrants, draw) == facts.changes(db, exchange_id, givers, draw)
  }

  claim every draw: List<Text> {
    meaning.repeats(entrants, draw) == facts.repeats(db, exchange_id, givers, draw)
  }

  prove entrants.map(entrant => entrant.id) == givers
}

// A first draw changes every pair, so it's the repeats alone that decide it.
pub proof fn a_first_draw_has_fewest_repeats(
  db: State,
  id: Text,
  givers: [Text],
  drawn: List<Text>,
  other: List<Text>,
) {
  require facts.saved_draw(db, id) is none
  require facts.is_best(db, id, givers, drawn), facts.is_valid(db, id, givers, other)
  claim facts.repeats(db, id, givers, drawn) <= facts.repeats(db, id, givers, other)
}

// What a valid draw means for one person, going by the names that envelopes show.
pub proof fn nobody_is_let_down(db: State, id: Text, draw: Draw, person: Text) {
  require facts.saved_draw(db, id) == draw, facts.takes_part(db, id, person)
  require facts.is_valid(db, id, draw.giver_ids, draw.recipient_ids)

  // They don't go home without a gift, and mail about them goes to the one who brings it.
  claim draw.giver_of(person) is some(giver)
    and giver != person
    and facts.takes_part(db, id, giver)
    and facts.recipient(db, id, giver) == person

  // They don't shop for someone who has gone, or whom they excluded.
  claim facts.recipient(db, id, person) is some(drawn)
    and facts.takes_part(db, id, drawn)
    and not facts.has_excluded(db, id, person, drawn)

  prove draw.giver_ids.has(person) and draw.recipient_ids.has(person)
  prove every drawn in draw.recipient_ids { draw.giver_ids.has(drawn) }
}
