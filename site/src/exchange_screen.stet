// One exchange.
import ../../src/overview { Overview }
import ./details { Facts }
import ./exchange_menu { ExchangeMenu }
import ./invite_card { InviteCard }
import ./layout { Shell }
import ./people_card { PeopleCard }
import ./ready_card { ReadyCard }

view ExchangeScreen(id: Text) at "/exchanges/{id}" in Shell {
  live exchange = await Server.overview.one(id)

  <title>{@exchange.details.title}</title>
  <Banner exchange={@exchange}/>
  if @exchange.people.first_where(person => person.is_you) is some(you) {
    <ReadyCard exchange_id={id} you={you}/>
  }
  if @exchange.is_organizer { <InviteCard exchange_id={id}/> }
  <PeopleCard exchange={@exchange}/>
}

view Banner(exchange: Overview) {
  <header class="wrapping-paper banner">
    <div class="stack">
      <p class="eyebrow">"Organized by {exchange.organizer_name}"</p>
      <h1>{exchange.details.title}</h1>
      <Facts details={exchange.details}/>
      if not exchange.details.description.is_blank() {
        <p class="description">{exchange.details.description}</p>
      }
    </div>
    <ExchangeMenu exchange={exchange}/>
  </header>
}
