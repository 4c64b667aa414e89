// The first tab has what to do next, and who takes part.
import ../../share/calendar { is_over_everywhere }
import ../../src/overview { Overview }
import ./draw_card { DrawCard }
import ./invitees_card { InviteesCard }
import ./link_card { LinkCard }
import ./next_step_card { NextStepCard }
import ./people_card { PeopleCard }
import ./rerun_card { RerunCard }
import ./today

pub view GroupTab(exchange: Overview) {
  // In a new exchange, sharing the link comes before anything else.
  live is_new = exchange.people.size < 2

  <div class="two-columns">
    <div class="stack">
      if exchange.is_organizer and is_over_everywhere(exchange.details.day, today.now) {
        <RerunCard exchange={exchange}/>
      }
      if exchange.is_organizer and @is_new {
        <LinkCard exchange={exchange}/>
      }
      if exchange.people.first_where(person => person.is_you) is some(you) {
        <NextStepCard exchange={exchange} you={you}/>
      }
      if exchange.is_organizer {
        <DrawCard exchange={exchange}/>
        if not @is_new {
          <LinkCard exchange={exchange}/>
        }
      }
    </div>
    <div class="stack">
      <PeopleCard exchange={exchange}/>
      if not exchange.invitees.is_empty() { <InviteesCard invitees={exchange.invitees}/> }
    </div>
  </div>
}
