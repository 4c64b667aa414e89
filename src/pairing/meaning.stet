// The words that the claims about a draw use. A draw lists the id of each entrant's recipient.
// None of this is compiled.
import ./pairing { Entrant, Prices, price }

// Everyone gives one gift and receives one, and nobody has themselves or someone they excluded.
pub spec fn is_valid(entrants: [Entrant], draw: [Text]) -> Bool {
  draw.size == entrants.size
    and is_permutation(draw, entrants.map(entrant => entrant.id))
    and every i, giver in entrants { draw[i] != giver.id and not giver.excluded_ids.has(draw[i]) }
}

// How many givers don't have the recipient that they had before.
pub spec fn changes(entrants: [Entrant], draw: [Text]) -> Int {
  range_list(0, entrants.size).count(i => entrants.get(i)?.previous_id != draw.get(i))
}

// How many givers have the recipient that they had last time.
pub spec fn repeats(entrants: [Entrant], draw: [Text]) -> Int {
  range_list(0, entrants.size).count(i => entrants.get(i)?.last_time_id == draw.get(i))
}

// Everyone is drawn once, and at these prices no giver has a cheaper choice.
pub spec fn is_cheapest(entrants: [Entrant], draw: [Text], prices: Prices) -> Bool {
  ids = entrants.map(entrant => entrant.id)
  draw.size == entrants.size and is_permutation(draw, ids) and every i, giver in entrants {
    every id in ids {
      giver.cost(draw[i], entrants.size) + price(prices, draw[i])
        <= giver.cost(id, entrants.size) + price(prices, id)
    }
  }
}
