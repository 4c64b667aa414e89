// Who takes part in an exchange.
import avatar { Avatar }
import ../../src/overview { Overview, Person }

pub view PeopleCard(exchange: Overview) {
  <section class="card stack">
    <h2>"{exchange.people.size.with_noun("person", "people")} taking part"</h2>
    <ul class="list people">
      for person in exchange.people { <PersonRow person={person}/> }
    </ul>
  </section>
}

view PersonRow(person: Person) {
  <li>
    <Avatar name={person.name}/>
    <div>
      <span class="name">
        {person.name} if person.is_you { " (you)" }
      </span>
      if person.is_organizer { <small>"Organizer"</small> }
    </div>
  </li>
}
