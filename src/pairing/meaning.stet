// The words that the claims about a draw use. A draw lists the id of each entrant's recipient.
// None of this is compiled.
import ./pairing { Entrant, Prices, price }

// Everyone gives one gift and receives one, and nobody has themselves or someone they excluded.
pub spec fn is_valid(entrants: [Entrant], draw: [Text]) -> Bool {
  draw.size == entrants.size
    and is_permutation(draw, entrants.map(entrant => entrant.id))
    and every i, giver in entrants { draw[i] != giver.id and not giver.excluded_ids.has(draw[i]) }
}

// How many givers don't have the recipient that they had before.
pub spec fn changes(entrants: [Entrant], draw: [Text]) -> Int {
  range_list(0, entrants.size).count(i => entrants.get(i)?.previous_id != draw.get(i))
}

// How many of those have already bought a gift for that recipient.
pub spec fn wasted_gifts(entrants: [Entrant], draw: [Text]) -> Int {
  range_list(0, entrants.size)
    .count(i => entrants.get(i)?.has_bought == true and entrants.get(i)?.previous_id != draw.get(i))
}

// How many givers have the recipient that they had last time.
pub spec fn repeats(entrants: [Entrant], draw: [Text]) -> Int {
  range_list(0, entrants.size).count(i => entrants.get(i)?.last_time_id == draw.get(i))
}

// This is `Entrant.cost` in numbers that can't overflow.
pub spec fn cost(giver: Entrant, recipient_id: Str, headcount: Size) -> Int {
  claim result >= 0

  if recipient_id == giver.id or giver.excluded_ids.has(recipient_id) {
    return (headcount + 1) * (headcount + 1) * (headcount + 1)
  }

  change = if giver.previous_id == recipient_id { 0 } else { (headcount + 1) * (headcount + 1) }
  waste = if giver.has_bought and giver.previous_id != recipient_id { headcount + 1 } else { 0 }
  change + waste + if giver.last_time_id == recipient_id { 1 } else { 0 }
}

// Everyone is drawn once, and at these prices no giver has a cheaper choice.
pub spec fn is_cheapest(entrants: [Entrant], draw: [Text], prices: Prices) -> Bool {
  ids = entrants.map(entrant => entrant.id)
  draw.size == entrants.size and is_permutation(draw, ids) and every i, giver in entrants {
    every id in ids {
      cost(giver, draw[i], entrants.size) + price(prices, draw[i])
        <= cost(giver, id, entrants.size) + price(prices, id)
    }
  }
}
