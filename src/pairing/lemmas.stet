// Why the cheapest way to pair everyone is the best valid draw, if there is one.
import ./meaning { changes, cost, is_cheapest, is_valid, repeats, wasted_gifts }
import ./pairing { Entrant, Prices, price }

pub proof fn cheapest_is_best(entrants: [Entrant], draw: [Text], prices: Prices) {
  require is_cheapest(entrants, draw, prices)
  claim every other: List<Text> {
    if is_valid(entrants, other) {
      is_valid(entrants, draw) and is_as_good(entrants, draw, other)
    }
  } by {
    beats(entrants, draw, prices, other)
  }
}

spec fn is_as_good(entrants: [Entrant], draw: [Text], other: [Text]) -> Bool {
  changes(entrants, draw) < changes(entrants, other)
    or (changes(entrants, draw) == changes(entrants, other)
      and (wasted_gifts(entrants, draw) < wasted_gifts(entrants, other)
        or (wasted_gifts(entrants, draw) == wasted_gifts(entrants, other)
          and repeats(entrants, draw) <= repeats(entrants, other))))
}

proof fn beats(entrants: [Entrant], draw: [Text], prices: Prices, other: [Text]) {
  require is_cheapest(entrants, draw, prices), is_valid(entrants, other)
  claim is_valid(entrants, draw) and is_as_good(entrants, draw, other)

  // Both pay every price once, so the prices cancel out, and the draw costs no more than the other.
  ids = entrants.map(entrant => entrant.id)
  permutation_sum(draw, ids, id => price(prices, id))
  permutation_sum(other, ids, id => price(prices, id))
  pays_no_more(entrants, draw, prices, other, entrants.size)

  // That's too little to include a forbidden pair.
  cost_has_three_parts(entrants, other, entrants.size)
  cost_has_three_parts(entrants, draw, entrants.size)
}

// The cost of the first `count` pairs.
spec fn total_cost(entrants: [Entrant], draw: [Text], count: Int) -> Int {
  require 0 <= count <= entrants.size, draw.size == entrants.size
  claim result >= 0

  if count == 0 { return 0 }
  total_cost(entrants, draw, count - 1) + cost(entrants[count - 1], draw[count - 1], entrants.size)
}

proof fn pays_no_more(
  entrants: [Entrant],
  draw: [Text],
  prices: Prices,
  other: [Text],
  count: Int,
) {
  require is_cheapest(entrants, draw, prices), is_valid(entrants, other)
  require 0 <= count <= entrants.size
  claim total_cost(entrants, draw, count) + draw[..count].sum(id => price(prices, id))
    <= total_cost(entrants, other, count) + other[..count].sum(id => price(prices, id))

  if count > 0 { pays_no_more(entrants, draw, prices, other, count - 1) }
}

// A draw's cost is a weighted count of its changes, its wasted gifts and its repeats, unless it has
// a forbidden pair, which costs more than all of those could.
proof fn cost_has_three_parts(entrants: [Entrant], draw: [Text], count: Int) {
  require 0 <= count <= entrants.size, draw.size == entrants.size
  claim if every i in 0..count {
    draw[i] != entrants[i].id and not entrants[i].excluded_ids.has(draw[i])
  } {
    total_cost(entrants, draw, count)
      == (entrants.size + 1) * (entrants.size + 1)
          * range_list(0, count).count(i => entrants.get(i)?.previous_id != draw.get(i))
        + (entrants.size + 1) * range_list(0, count).count(
          i => entrants.get(i)?.has_bought == true and entrants.get(i)?.previous_id != draw.get(i)
        )
        + range_list(0, count).count(i => entrants.get(i)?.last_time_id == draw.get(i))
  } else {
    total_cost(entrants, draw, count)
      >= (entrants.size + 1) * (entrants.size + 1) * (entrants.size + 1)
  }

  if count > 0 { cost_has_three_parts(entrants, draw, count - 1) }
}
