// Exchanges in which a test knows who has whom.
import server/scenarios { TestClient, wait }
import ../exclusions
import ./actions { draw_names, recipients }
import ./family { Family }

pub const names: List<Text> = ["Ann", "Bo", "Cy", "Di", "Ed"]

// Ann and Cy have each other, Bo has Ed, Ed has Di and Di has Bo. So if Ann drops out, one of those
// three has to take Cy, who then gets their old recipient.
pub const pair_and_ring: List<Text> = ["Cy", "Ed", "Ann", "Bo", "Di"]

// Makes the draw come out as `drawn`, for givers who are in alphabetical order. The exclusions that
// force that are then dropped, so that they don't decide a repair.
pub fn rig_draw(family: Family, givers: [TestClient], drawn: [Str]) {
  people = family.overview().people
  for is_excluded in [true, false] {
    for i, giver in givers {
      for other in people.filter(it => it != people[i] and it.name != drawn[i]) {
        giver.send(Server.exclusions.set(family.id, other.id, is_excluded))
      }
    }

    if is_excluded { draw_names(family) }
  }
}

// Adds the others, and draws so that each gives to the next, and the last to Ann.
pub fn ring(family: Family, others: [Str]) -> List<TestClient> {
  everyone = [family.ann] + others.map(name => family.add(name))
  rig_draw(family, everyone, others + ["Ann"])
  everyone
}

pub fn all_join(family: Family, everyone: [TestClient]) {
  for i, who in everyone { family.join(who, names[i]) }
}

// Ann had Bo, Bo had Cy, Cy had Di, Di had Ed and Ed had Ann.
pub fn last_time() -> (Family, List<TestClient>) {
  family = Family()
  (family, ring(family, ["Bo", "Cy", "Di", "Ed"]))
}

// Ann has Bo, Bo has Cy, Cy has Di, Di has Ed and Ed has Ann, and all have opened their envelopes.
pub fn opened_ring() -> (Family, List<TestClient>) {
  (family, everyone) = last_time()
  _ = recipients(family, everyone)
  wait(10s)
  (family, everyone)
}
