// The warning for when someone is about to drop out or be removed.
import ../../src/overview { Overview, Person }

// `how` says how they could come back, and this adds when.
pub fn way_back(exchange: Overview, person: Person, how: Str) -> Text {
  match exchange.stage {
    :gathering => "{how}, but only until names are drawn."
    _ if person.is_drawn => "{how}, but only until the draw is repaired."

    // Only a latecomer in an earlier release's data takes part without being in the draw.
    else => "{how}, but only after the draw is undone."
  }
}
