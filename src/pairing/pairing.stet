// Decides who gives to whom. A first draw is a repair in which nobody has a recipient yet.
//
// Each pair has a cost. From least to most, that's for a repeat of last time, a wasted gift, a
// change and a forbidden pair, and each costs more than a whole draw of those before it. So the
// cheapest way to pair everyone is the best valid draw, and if even that has a forbidden pair,
// there's no valid draw. assignment.stet searches for it, and this module checks the answer.
import sha256
import ./assignment
import ./lemmas
import ./meaning
import ./meaning { changes, is_cheapest, is_valid, repeats, wasted_gifts }

pub data Entrant {
  id: Text,
  excluded_ids: List<Text> = [],
  previous_id: Text? = none,   // Whom they have in the draw that's being repaired.
  has_bought: Bool = false,    // Whether they've bought that person's gift.
  last_time_id: Text? = none,  // Whom they had in the exchange that this one runs again.
}

// Returns the id of each entrant's recipient. `secret` picks one of the equally good draws.
pub fn best_draw(entrants: [Entrant], secret: [u8]) -> List<Text>? {
  claim if result is some(draw) { is_valid(entrants, draw) }

  // Nobody goes home without a gift.
  claim if result is some(draw) {
    every entrant in entrants { draw.has(entrant.id) }
  }

  // A draw is called impossible only when no valid one exists.
  claim if result is none {
    every other: List<Text> { not is_valid(entrants, other) }
  }

  // No valid draw changes fewer pairs.
  claim if result is some(draw) {
    every other: List<Text> {
      if is_valid(entrants, other) { changes(entrants, draw) <= changes(entrants, other) }
    }
  }

  // None that changes as few wastes fewer gifts.
  claim if result is some(draw) {
    every other: List<Text> {
      if is_valid(entrants, other) and changes(entrants, other) == changes(entrants, draw) {
        wasted_gifts(entrants, draw) <= wasted_gifts(entrants, other)
      }
    }
  }

  // None that ties on both has fewer repeats.
  claim if result is some(draw) {
    every other: List<Text> {
      if is_valid(entrants, other)
          and changes(entrants, other) == changes(entrants, draw)
          and wasted_gifts(entrants, other) == wasted_gifts(entrants, draw) {
        repeats(entrants, draw) <= repeats(entrants, other)
      }
    }
  }

  (draw, prices) = search(entrants, secret)
  if not is_confirmed(entrants, draw, prices) { panic("the search gave a wrong answer") }
  proof lemmas.cheapest_is_best(entrants, draw, prices)

  for i, entrant in entrants {
    if not entrant.may_give_to(draw[i]) { return none }
  }

  draw
}

fn Entrant.may_give_to(self, id: Str) -> Bool { id != @id and not @excluded_ids.has(id) }

pub fn Entrant.cost(self, recipient_id: Str, headcount: Size) -> Int {
  claim result == meaning.cost(self, recipient_id, headcount)

  base = Int(headcount) + 1
  if not @may_give_to(recipient_id) { return base * base * base }
  repeat = if @last_time_id == recipient_id { 1 } else { 0 }
  if @previous_id == recipient_id { return repeat }
  waste = if @has_bought { base } else { 0 }
  base * base + waste + repeat
}

// A price for each recipient, by id.
pub type Prices = Map<Text, Int>

pub fn price(prices: Prices, id: Str) -> Int { prices.get(id) else 0 }

// Every way of pairing people pays each price once. So if each giver has their cheapest recipient
// with the prices added, no other way costs less without them.
fn is_confirmed(entrants: [Entrant], draw: [Text], prices: Prices) -> Bool {
  claim if result { is_cheapest(entrants, draw, prices) }

  ids = entrants.map(entrant => entrant.id)
  if draw.sorted() != ids.sorted() { return false }
  for i, giver in entrants {
    paid = giver.cost(draw[i], entrants.size) + price(prices, draw[i])
    if ids.any(id => giver.cost(id, entrants.size) + price(prices, id) < paid) { return false }
  }

  true
}

// The search breaks ties by position, so the givers and the recipients are each shuffled first.
fn search(entrants: [Entrant], secret: [u8]) -> (List<Text>, Prices) {
  givers = shuffled(entrants, concat([secret, "givers"]))
  recipients = shuffled(entrants, concat([secret, "recipients"]))
  costs = givers.map(giver => recipients.map(recipient => giver.cost(recipient.id, entrants.size)))
  found = assignment.cheapest(costs)

  var recipient_of = Map<Text, Text>(), prices = Prices()
  for row, column in found.column_of_row {
    recipient_of[givers[row].id] = recipients[column].id
    prices[recipients[column].id] = found.prices[column]
  }

  (entrants.filter_map(entrant => recipient_of.get(entrant.id)), prices)
}

// This sorts by a hash, since the generator in `random` isn't meant for secrets.
fn shuffled(entrants: [Entrant], secret: [u8]) -> List<Entrant> {
  entrants.sorted_by(entrant => sha256.sha256(concat([secret, entrant.id])))
}
