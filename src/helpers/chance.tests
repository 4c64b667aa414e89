// For tests of what's left to chance.

// Everything that comes up in that many tries, in order.
pub fn outcomes(tries: Int, attempt: fn() -> Text) -> List<Text> {
  var seen = List<Text>()
  for _ in 0..tries {
    outcome = attempt()
    if not seen.has(outcome) { seen.push(outcome) }
  }

  seen.sorted()
}
