// The less common things to do with an exchange.
import editing { Draft }
import icons { Icon }
import widgets/dialog
import widgets/menus
import ../../src/exchanges
import ../../src/overview { Overview }
import ./details { DetailsFields }

pub view ExchangeMenu(exchange: Overview) {
  var is_editing = false

  <menus.Menu class="ghost icon" aria-label="Exchange options">
    view label() { <Icon name={icons.settings}/> }
    if exchange.is_organizer {
      <menus.MenuItem on.click={@is_editing = true}>"Edit details"</menus.MenuItem>
    }
  </menus.Menu>
  if @is_editing {
    <DetailsEditor exchange={exchange} on.close={@is_editing = false}/>
  }
}

view DetailsEditor(exchange: Overview, on.close) {
  var draft = Draft.of(exchange.details)

  <dialog.Dialog aria-label="Edit details" on.close={on.close()}>
    <form
      edits={edit @draft}
      key={exchange.id}
      on.submit={
        await Server.exchanges.update(exchange.id, form)
        on.close()
      }
    >
      <h2>"Edit details"</h2>
      <DetailsFields details={edit @draft}/>
      <footer>
        <button type="button" on.click={on.close()}>"Cancel"</button>
        <button class="primary">"Save"</button>
      </footer>
    </form>
  </dialog.Dialog>
}
