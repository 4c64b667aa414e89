// The claims only hold if the search's answer passes its check, so these show that it does.
import random

fn person(number: Int) -> Text { "person-{number}" }
fn strangers(count: Int) -> List<Entrant> { List.filled_by(count, i => Entrant { id: person(i) }) }

fn changed_count(entrants: [Entrant], draw: [Text]) -> Int {
  List.filled_by(draw.size, i => entrants[i].previous_id != draw[i]).count(it => it)
}

// How many pairs change, then how many gifts are wasted, and then how many pairs are repeats. The
// lower of two scores is the better.
type Score = (Int, Int, Int)

fn score(entrants: [Entrant], draw: [Text]) -> Score {
  repeat_count = List.filled_by(draw.size, i => entrants[i].last_time_id == draw[i]).count(it => it)
  wasted_count = List
    .filled_by(draw.size, i => entrants[i].has_bought and entrants[i].previous_id != draw[i])
    .count(it => it)
  (changed_count(entrants, draw), wasted_count, repeat_count)
}

// Tries every way to hand out the names that are left. It's none if no way is valid.
fn best_score(givers: [Entrant], names_left: [Text]) -> Score? {
  giver = givers.first() else return (0, 0, 0)
  var totals = List<Score>()
  for name in names_left {
    if name == giver.id or giver.excluded_ids.has(name) { continue }
    rest = best_score(givers[1..], names_left.filter(it => it != name)) else continue
    is_changed = giver.previous_id != name
    totals.push(
      (
        rest.0 + Int(is_changed),
        rest.1 + Int(is_changed and giver.has_bought),
        rest.2 + Int(giver.last_time_id == name),
      )
    )
  }

  totals.min()
}

type Headcount = Int where 0 <= it <= 7

test "it agrees with trying every draw" (
  count: Headcount,
  excluded: [[Bool; 7]; 7],
  previous: [u8; 7],
  has_bought: [Bool; 7],
  last_time: [u8?; 7],
  secret: List<u8>,
) {
  var entrants = strangers(count)
  for i in 0..count {
    entrants[i].previous_id = person(previous[i] % 8)
    entrants[i].has_bought = has_bought[i]
    entrants[i].last_time_id = last_time[i].map(number => person(number % 8))
    for j in 0..7 {
      if excluded[i][j] { entrants[i].excluded_ids.push(person(j)) }
    }
  }

  expect best_draw(entrants, secret).map(draw => score(entrants, draw))
    == best_score(entrants, entrants.map(it => it.id))
}

test "one person can't draw, and two draw each other" {
  expect best_draw(strangers(1), "secret") is none
  expect best_draw(strangers(2), "secret") == [person(1), person(0)]
}

// Ann gave to Bo, Bo to Cy, Cy to Di, Di to Ed and Ed to Ann, until Ed dropped out.
fn broken_ring() -> List<Entrant> {
  [("ann", "bo"), ("bo", "cy"), ("cy", "di"), ("di", "ed")].map(((id, previous_id)) => Entrant {
    id,
    previous_id,
  })
}

test "the dropout's giver takes over their recipient" {
  expect best_draw(broken_ring(), "{each(0..20)}") == ["bo", "cy", "di", "ann"]
}

test "if that's excluded, just one more pair changes" {
  var entrants = broken_ring()
  entrants[3].excluded_ids.push("ann")
  draw = best_draw(entrants, "{each(0..20)}") else panic("there is one")
  expect draw[3] != "ann" and changed_count(entrants, draw) == 2
}

test "every valid draw comes up, and each recipient is as likely as another" {
  draws = List.filled_by(3_000, i => best_draw(strangers(4), "{i}") else panic("there are nine"))
  expect Set.of(draws).size == 9
  for giver in 0..4 {
    for step in 1..4 {
      expect 900 < draws.count(draw => draw[giver] == person((giver + step) % 4)) < 1_100
    }
  }
}

// Each gave to the next last time, and the last to the first.
fn old_ring(count: Int) -> List<Entrant> {
  List.filled_by(count, i => Entrant { id: person(i), last_time_id: person((i + 1) % count) })
}

test "every draw that has no repeat comes up, and no other does" {
  draws = List.filled_by(1_000, i => best_draw(old_ring(5), "{i}") else panic("there are 13"))
  expect Set.of(draws).size == 13 and draws.all(draw => score(old_ring(5), draw).2 == 0)
}

test "a repair keeps any number of repeats before it changes one more pair" {
  var entrants = old_ring(each(2, 3, 60))
  for edit entrant in entrants { entrant.previous_id = entrant.last_time_id }
  entrants[0].previous_id = "dropout"
  expect best_draw(entrants, "secret").map(draw => score(entrants, draw)) == (1, 0, entrants.size)
}

// Person 0 and a dropout had each other, and the others form a ring. Any one of those can make
// room.
fn stranded_beside_ring(count: Int) -> List<Entrant> {
  var entrants = strangers(count)
  entrants[0].previous_id = "dropout"
  for i in 1..count { entrants[i].previous_id = person(i % (count - 1) + 1) }
  entrants
}

test "a repair wastes a gift before it changes one more pair" {
  var entrants = stranded_beside_ring(4)
  entrants[0].excluded_ids = [person(1)]
  entrants[1].has_bought = true
  entrants[2].excluded_ids = [person(0)]
  expect best_draw(entrants, "{each(0..20)}") == [2, 0, 3, 1].map(number => person(number))

  // This is the repair that would have spared person 1.
  entrants[1].excluded_ids = [person(0)]
  expect best_draw(entrants, "secret") == [3, 2, 1, 0].map(number => person(number))
}

test "a repair takes repeats before it wastes a gift" {
  var entrants = stranded_beside_ring(each(3, 4, 60))
  for edit entrant in entrants[2..] { entrant.has_bought = true }
  entrants[0].last_time_id = person(2)
  entrants[1].last_time_id = person(0)
  expect best_draw(entrants, "secret").map(draw => score(entrants, draw)) == (2, 0, 2)
}

test "each giver who could make room at the same cost is as likely to as another" {
  var entrants = stranded_beside_ring(5)
  buyers: List<Int> = each([1], [1, 3], [1, 2, 3, 4])
  for i in buyers { entrants[i].has_bought = true }
  candidates = [1, 2, 3, 4].filter(i => buyers.size == 4 or not buyers.has(i))
  draws = List.filled_by(
    500 * candidates.size,
    i => best_draw(entrants, "{i}") else panic("there are four"),
  )
  for i in candidates { expect 420 < draws.count(draw => draw[i] == person(0)) < 580 }
}

test "it finds the only valid draw of a large group, and sees when that's gone" {
  // Each may give only to the next or a later one, and the last only to the first.
  var entrants = strangers(60)
  for i in 0..59 {
    entrants[i].excluded_ids = List.filled_by(i, j => person(j + 1))
  }

  entrants[59].excluded_ids = List.filled_by(58, j => person(j + 1))
  expect best_draw(entrants, "secret") == List.filled_by(60, i => person((i + 1) % 60))

  entrants[30].excluded_ids.push(person(31))
  expect best_draw(entrants, "secret") is none
}

test "the check refuses an answer that repeats a name, or isn't the cheapest" {
  prices = Map.of(["bo", "cy", "di"], id => (Text(id), 25))  // what a change costs among four
  expect is_confirmed(broken_ring(), ["bo", "cy", "di", "ann"], prices)
  expect not is_confirmed(broken_ring(), ["ann", "cy", "di", "ann"], prices)
  expect not is_confirmed(broken_ring(), ["bo", "ann", "di", "cy"], prices)
}

// Generated inputs only sample these. Person 4 has dropped out.
test "it agrees with trying every draw, for every way that four people can exclude each other" {
  set_time_limit(2m)
  previous: List<Int> = each([], [1, 2, 3, 4], [1, 0, 3, 4], [1, 2, 0, 4], [1, 2, 0])
  last_time: List<Int> = each([], [1, 2, 3, 0], [3, 0, 4, 2])
  buyers: List<Int> = each([], [0, 2])
  for pattern in 0..4_096 {
    var entrants = strangers(4)
    for i, number in previous { entrants[i].previous_id = person(number) }
    for i in buyers { entrants[i].has_bought = true }
    for i, number in last_time { entrants[i].last_time_id = person(number) }
    for bit in 0..12 {
      (giver, step) = (bit / 3, bit % 3 + 1)
      if (pattern >> bit) % 2 == 1 {
        entrants[giver].excluded_ids.push(person((giver + step) % 4))
      }
    }

    expect best_draw(entrants, "{pattern}").map(draw => score(entrants, draw))
      == best_score(entrants, entrants.map(it => it.id))
  }
}

type LargeHeadcount = Int where 8 <= it <= 60

// These are too large to try every draw, so one valid draw is left open on purpose.
test "it finds a draw for a larger group, and changes no more than it's known to need" (
  count: LargeHeadcount,
  strictness: u8,
  seed: u32,
) {
  var rng = random.new(seed), entrants = strangers(count)
  known = List.filled_by(count, i => person((i + 1) % count))
  var previous = List.filled_by(count + 3, person)
  rng.shuffle(edit previous)
  for i in 0..count {
    entrants[i].previous_id = previous[i]
    entrants[i].has_bought = rng.below(2) == 1
    for other in known {
      if other != known[i] and rng.below(255) < strictness { entrants[i].excluded_ids.push(other) }
    }
  }

  expect best_draw(entrants, "{seed}") is some(draw)
    and changed_count(entrants, draw) <= changed_count(entrants, known)

  // Three who may only give to the same two make it impossible.
  for i in 0..3 { entrants[i].excluded_ids.extend(known[2..]) }
  expect best_draw(entrants, "{seed}") is none
}
