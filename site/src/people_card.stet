// Who takes part in an exchange.
import avatar { Avatar }
import icons { Icon }
import widgets/dialog
import widgets/menus
import ../../src/membership
import ../../src/overview { Overview, Person }
import ./way_back { way_back }

pub view PeopleCard(exchange: Overview) {
  <section class="card stack">
    <h2>"{exchange.people.size.with_noun("person", "people")} taking part"</h2>
    <ul class="list people">
      for person in exchange.people { <PersonRow exchange={exchange} person={person}/> }
    </ul>
  </section>
}

view PersonRow(exchange: Overview, person: Person) {
  <li>
    <Avatar name={person.name}/>
    <div>
      <span class="name">
        {person.name} if person.is_you { " (you)" }
      </span>
      if person.is_organizer { <small>"Organizer"</small> }
    </div>
    if not person.is_drawn {
      <span class="badge" class.success={person.is_ready}>
        if person.is_ready { "Ready" } else { "Getting ready" }
      </span>
    }
    if exchange.is_organizer {
      <span class="menu-slot">
        if not person.is_you { <PersonMenu exchange={exchange} person={person}/> }
      </span>
    }
  </li>
}

view PersonMenu(exchange: Overview, person: Person) {
  fn hand_over() {
    is_sure = await dialog.confirm(
      "Make {person.name} the organizer?",
      detail: "They'll run this exchange in your place, and only they can hand it back.",
      accept: "Hand over",
    )
    if is_sure { await Server.membership.hand_over(exchange.id, person.id) }
  }

  fn remove() {
    how = "They can come back if you replace the link and send them the new one"
    is_sure = await dialog.confirm(
      "Remove {person.name}?",
      detail: "They won't give or receive a gift. {way_back(exchange, person, how)}",
      accept: "Remove {person.name}",
      is_destructive: true,
    )
    if is_sure { await Server.membership.remove(exchange.id, person.id) }
  }

  <menus.Menu class="ghost icon" aria-label="Options for {person.name}">
    view label() { <Icon name={icons.ellipsis}/> }
    <menus.MenuItem on.click={await hand_over()}>"Make organizer"</menus.MenuItem>
    <menus.MenuItem on.click={await remove()}>"Remove from the exchange"</menus.MenuItem>
  </menus.Menu>
}
