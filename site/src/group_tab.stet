// The first tab has what to do next, and who takes part.
import ../../src/overview { Overview }
import ./invite_card { InviteCard }
import ./people_card { PeopleCard }
import ./ready_card { ReadyCard }

pub view GroupTab(exchange: Overview) {
  <div class="two-columns">
    <div class="stack">
      if exchange.people.first_where(person => person.is_you) is some(you) {
        <ReadyCard exchange_id={exchange.id} you={you}/>
      }
      if exchange.is_organizer { <InviteCard exchange_id={exchange.id}/> }
    </div>
    <PeopleCard exchange={exchange}/>
  </div>
}
