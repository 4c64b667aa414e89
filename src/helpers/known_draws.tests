// Exchanges in which a test knows who has whom.
import server/scenarios { TestClient, wait }
import ../exclusions
import ./accounts { signed_up }
import ./actions { draw_names, recipients }
import ./family { Family, new_exchange }

// Makes the draw come out as `drawn`, for givers who are in alphabetical order. The exclusions that
// force that are then dropped, so that they don't decide a repair.
pub fn rig_draw(family: Family, givers: [TestClient], drawn: [Str]) {
  people = family.overview().people
  for is_excluded in [true, false] {
    for i, giver in givers {
      for other in people.filter(it => it != people[i] and it.name != drawn[i]) {
        giver.send(Server.exclusions.set(family.id, other.id, is_excluded))
      }
    }

    if is_excluded { draw_names(family) }
  }
}

// Adds the others, and draws so that each gives to the next, and the last to Ann.
pub fn ring(family: Family, others: [Str]) -> List<TestClient> {
  everyone = [family.ann] + others.map(name => family.add(name))
  rig_draw(family, everyone, others + ["Ann"])
  everyone
}

// ## Five people

pub const names: List<Text> = ["Ann", "Bo", "Cy", "Di", "Ed"]

// Ann has Bo, Bo has Cy, Cy has Di, Di has Ed and Ed has Ann.
pub const one_ring: List<Text> = ["Bo", "Cy", "Di", "Ed", "Ann"]

// Ann and Cy have each other, Bo has Ed, Ed has Di and Di has Bo. So if Ann drops out, one of those
// three has to take Cy, who then gets their old recipient.
pub const pair_and_ring: List<Text> = ["Cy", "Ed", "Ann", "Bo", "Di"]

pub fn five_people() -> List<TestClient> { names.map(name => signed_up(name)) }

pub fn all_join(family: Family, everyone: [TestClient]) {
  for i, who in everyone { family.join(who, names[i]) }
}

// Ann sets up another exchange, and they all join it.
pub fn gather(everyone: [TestClient]) -> Family {
  family = Family.of(everyone[0], new_exchange(everyone[0]))
  all_join(family, everyone)
  family
}

// The same, with that draw. Nobody has opened their envelope.
pub fn gather_and_draw(everyone: [TestClient], drawn: [Text]) -> Family {
  family = gather(everyone)
  rig_draw(family, everyone, drawn)
  family
}

// Most scenes begin with this. With `is_opened`, they've all had their email and opened their
// envelope.
pub fn five_drawn(drawn: [Text] = one_ring, is_opened: Bool = false) -> (Family, List<TestClient>) {
  everyone = five_people()
  family = gather_and_draw(everyone, drawn)
  if is_opened {
    _ = recipients(family, everyone)
    wait(10s)
  }

  (family, everyone)
}
