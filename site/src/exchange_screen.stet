// One exchange, with a tab for each thing that a member does there.
import widgets/tabs
import ../../src/overview { Overview }
import ./details { Facts }
import ./envelope_tab { EnvelopeTab }
import ./exchange_menu { ExchangeMenu }
import ./exclusions_tab { ExclusionsTab }
import ./group_tab { GroupTab }
import ./layout { Shell }
import ./wishes_tab { WishesTab }

table Tab    | label: Str {
  group      | "Group"
  wishes     | "Wishes"
  exclusions | "Exclusions"
  envelope   | "Envelope"
}

view ExchangeScreen(id: Text, edit tab: Tab = :group) at "/exchanges/{id}" in Shell {
  live exchange = await Server.overview.one(id)

  <title>{@exchange.details.title}</title>
  <Banner exchange={@exchange} is_full={@tab == :group}/>
  if @exchange.people.any(person => person.is_you) {
    <tabs.Tabs
      id="parts"
      aria-label="Parts of the exchange"
      items={Tab.all}
      selected={@tab}
      on.select={@tab = value}
    >
      view label(item) { {item.label} }
    </tabs.Tabs>
    <tabs.Panel id="parts">
      if @tab is :group { <GroupTab exchange={@exchange}/> }
      if @tab is :exclusions { <ExclusionsTab exchange={@exchange}/> }

      // These are only hidden, so that they keep a half-written wish or note.
      <div hidden={@tab is not :wishes}>
        <WishesTab exchange_id={id} is_drawn={@exchange.stage is not :gathering}/>
      </div>
      <div hidden={@tab is not :envelope}><EnvelopeTab exchange={@exchange}/></div>
    </tabs.Panel>
  } else {
    <GroupTab exchange={@exchange}/>
  }
}

view Banner(exchange: Overview, is_full: Bool) {
  <header class="wrapping-paper banner">
    <div class="stack">
      <p class="eyebrow">"Organized by {exchange.organizer_name}"</p>
      <h1>{exchange.details.title}</h1>
      <Facts details={exchange.details}/>
      if is_full and not exchange.details.description.is_blank() {
        <p class="description">{exchange.details.description}</p>
      }
      if is_full and exchange.avoids_repeats {
        <p>"The draw avoids last time's names where it can."</p>
      }
    </div>
    <ExchangeMenu exchange={exchange}/>
  </header>
}
