// What people do in a Family's exchange, apart from coming and going.
import calls { Edit, Seen }
import time
import server/scenarios { TestClient, wait }
import ../draws
import ../exchanges
import ../exclusions
import ../giving { Progress }
import ../invitees
import ../overview
import ../reruns
import ../rows { Details, WishDetails }
import ../wishes
import ./family { Family, details }

// ## Before the draw

pub fn wish_for(family: Family, who: TestClient, title: Str, is_favorite: Bool = false) {
  who.send(Server.wishes.add(family.id, WishDetails { title, is_favorite }))
}

pub fn exclude(family: Family, who: TestClient, names: [Str]) {
  for name in names {
    who.send(Server.exclusions.set(family.id, family.id_of(name), true))
  }
}

pub fn excluded_names(family: Family, who: TestClient) -> List<Text> {
  who.send(Server.exclusions.mine(family.id)).map(person => person.name)
}

// ## The draw

pub fn drawing(family: Family) -> calls.ExportCall<()> {
  Server.draws.run(Seen.of(family.overview().roster))
}

pub fn draw_names(family: Family) { family.ann.send(drawing(family)) }

// Returns the body of the organizer's reply.
pub fn draw_reply(family: Family) -> Text {
  reply = family.ann.post_call(drawing(family))
  expect reply.status() == 200
  copy reply.body
}

// Has each giver open their envelope, and returns the name in it, or "" if it has none.
pub fn recipients(family: Family, givers: [TestClient]) -> List<Text> {
  givers.map(giver => {
    looking = Server.giving.envelope(family.id)
    if giver.send(looking) is :sealed(_) { giver.send(Server.giving.open_envelope(family.id)) }
    if giver.send(looking) is :opened(recipient) { recipient.name } else { "" }
  })
}

// Returns whom Ann drew.
pub fn draw_and_undo(family: Family) -> Text {
  draw_names(family)
  name = copy recipients(family, [family.ann])[0]
  family.undo_draw()
  name
}

// Has a giver open their envelope, and mark that person's gift.
pub fn mark(family: Family, giver: TestClient, progress: Progress) {
  recipient_id = family.id_of(recipients(family, [giver])[0])
  giver.send(Server.giving.set_progress(family.id, recipient_id, progress))
}

// ## Running it again

pub fn move_gift_day(family: Family, days_from_now: Int) {
  saved = family.overview().details
  day = time.date(Clock.now() + 24h * days_from_now)
  _ = family.ann.send(Server.exchanges.update(family.id, Edit.of(saved, Details { ..saved, day })))
}

// Moves the gift day to today, and waits until it's over. A year's wait would sign everyone out.
pub fn end_gift_day(family: Family) {
  move_gift_day(family, 0)
  wait(36h)
}

pub fn rerunning(family: Family, invited_ids: List<Text> = []) -> calls.ExportCall<Text> {
  Server.reruns.start(family.id, details(day: "2028-03-20"), invited_ids)
}

// Ann invites all the others who are taking part.
pub fn run_again(family: Family) -> Family {
  end_gift_day(family)
  others = family.overview().people.filter(it => not it.is_you)
  Family.of(family.ann, family.ann.send(rerunning(family, others.map(it => it.id))))
}

pub fn say_no(family: Family, who: TestClient) { who.send(Server.invitees.decline(family.code)) }

pub fn statuses(family: Family, who: TestClient) -> List<Text> {
  who.send(Server.overview.one(family.id)).invitees.map(it => "{it.name}: {it.status.name}")
}
